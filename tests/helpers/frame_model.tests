// A slow and obvious model of both ends of a plain frame, in floating point. It's written from the
// description in README.md and NOTES.md, and calls none of the package's code.

import alamouti { Format, Instant, Modulation, Sample }
import math { pi }

data Complex { re: F64, im: F64 }

fn Complex.conj(self) -> Complex { Complex { re: @re, im: -@im } }
fn Complex.scaled(self, by: F64) -> Complex { Complex { re: @re * by, im: @im * by } }

fn to_sample(value: Complex) -> Sample {
  Sample {
    re: i16(value.re.to_int() else panic("a whole number")),
    im: i16(value.im.to_int() else panic("a whole number")),
  }
}

// The bits of each level of an axis, from the lowest level to the highest.
fn gray_codes(modulation: Modulation) -> List<Text> {
  match modulation {
    :bpsk | :qpsk => ["0", "1"]
    :qam16 => ["00", "01", "11", "10"]
    :qam64 => ["000", "001", "011", "010", "110", "111", "101", "100"]
  }
}

// Which bit of the message is this bit of this symbol?
pub fn bit_position(modulation: Modulation, symbol: Int, bit: Int) -> Int {
  byte = (symbol / 16 * 2 + symbol % 2) * modulation.bits + bit
  byte * 8 + symbol % 16 / 2
}

pub fn symbol_count(modulation: Modulation, size: Int) -> Int {
  (size * 8).ceil_div(16 * modulation.bits) * 16
}

pub fn bit_of(bytes: [u8], at: Int) -> Bool {
  at / 8 < bytes.size and (bytes[at / 8] >> (at % 8)) & 1 == 1
}

fn symbol_at(message: [u8], modulation: Modulation, symbol: Int, unit: F64) -> Complex {
  var bits = ""
  for bit in 0..modulation.bits {
    bits.add(if bit_of(message, bit_position(modulation, symbol, bit)) { "1" } else { "0" })
  }

  if modulation is :bpsk { bits = bits.repeat(2) }
  codes = gray_codes(modulation)
  levels = [bits[..bits.size / 2], bits[bits.size / 2..]].map(code => {
    F64(2 * (codes.find_where(each => each == code) else panic("a code")) - codes.size + 1)
  })

  Complex { re: levels[0], im: levels[1] }.scaled(unit)
}

pub fn send(message: [u8], format: Format, power_limit: Int) -> List<Instant> {
  top = F64(gray_codes(format.modulation).size - 1)
  unit = ((F64(power_limit) / 4.0).sqrt() / top).floor()
  pilots = List.filled(4, Complex { re: unit * top, im: unit * top })

  var symbols = List<Complex>()
  for symbol in 0..symbol_count(format.modulation, message.size) {
    if symbol % (16 * format.pilot_spacing) == 0 { symbols.extend(pilots) }
    symbols.push(symbol_at(message, format.modulation, symbol, unit))
  }

  symbols.extend(pilots)
  var frame = List<Instant>()
  for at in 0..symbols.size by 2 {
    (a, b) = (symbols[at], symbols[at + 1])
    frame.push(Instant { first: to_sample(a), second: to_sample(b) })
    frame.push(Instant { first: to_sample(b.conj().scaled(-1.0)), second: to_sample(a.conj()) })
  }

  frame
}

fn Complex.plus(self, other: Complex) -> Complex {
  Complex { re: @re + other.re, im: @im + other.im }
}

fn Complex.minus(self, other: Complex) -> Complex { @plus(other.scaled(-1.0)) }
fn Complex.power(self) -> F64 { @re * @re + @im * @im }

fn Complex.times(self, other: Complex) -> Complex {
  Complex { re: @re * other.re - @im * other.im, im: @re * other.im + @im * other.re }
}

// A symbol as it was read. A part is none if it's a close call, which rounding could change.
pub data Verdict { bits: Text?, is_erased: Bool? }

// A frame or a run as it was read, with a verdict for each data symbol.
pub data Reading { verdicts: List<Verdict>, has_lost_track: Bool? }

pub fn receive(samples: [Sample], format: Format, size: Int, usable_level: Int) -> Reading {
  heard = samples.map(sample => Complex { re: F64(sample.re), im: F64(sample.im) })
  var starts = List<Int>()
  for at in 0..heard.size - 4 by 16 * format.pilot_spacing + 4 { starts.push(at) }
  starts.push(heard.size - 4)
  expect heard.size == 4 * starts.size + symbol_count(format.modulation, size)

  top = F64(gray_codes(format.modulation).size - 1)
  mismatch = starts.sum(at => mismatch_at(heard, at))
  groups = F64(starts.size)
  share = share_of(top)
  calm = undisturbed(heard, starts)
  calm_mismatch = calm.sum(at => mismatch_at(heard, at))
  turning = [0, 1].sum(path => turning_of(heard, calm, path))

  // Groups that are far noisier than the median count only against the runs that they touch.
  mismatches = starts.map(at => mismatch_at(heard, at))
  limit = 16.0 * (mismatches.sorted()[(starts.size - 1) / 2] + 8.0)
  usual = mismatches.filter(each => each <= limit)
  receiver = Receiver {
    modulation: format.modulation,
    top,
    level: F64(usable_level),
    noise: max(mismatch / groups * share, 1.0),
    usual_noise: max(usual.sum() / F64(usual.size) * share, 1.0),
    calm_noise: max(calm_mismatch / F64(calm.size) * share, 1.0),
    still_noise: max((calm_mismatch - turning) / (F64(calm.size) - 0.5) * share, 1.0),
    groups,
  }

  untouched = Receiver { ..receiver, noise: receiver.usual_noise }
  runs = List.filled_by(starts.size - 1, at => {
    is_touched = max(mismatches[at], mismatches[at + 1]) > limit
    (if is_touched { receiver } else { untouched }).read_run(heard[starts[at]..starts[at + 1] + 4])
  })

  Reading {
    verdicts: runs.flat_map(run => run.verdicts),
    has_lost_track: if_sure(
      runs.any(run => run.has_lost_track == true),
      runs.any(run => run.has_lost_track != false),
    ),
  }
}

fn if_sure(surely: Bool, maybe: Bool) -> Bool? {
  if surely == maybe { surely } else { none }
}

fn mismatch_at(heard: [Complex], at: Int) -> F64 {
  distance(heard[at..at + 2], heard[at + 2..at + 4])
}

// Returns where the groups start that don't stand out from their neighbors.
fn undisturbed(heard: [Complex], starts: [Int]) -> List<Int> {
  var kept = List<Int>()
  for k, at in starts {
    neighbors = [k - 1, k + 1].filter_map(next => starts.get(next))
    limit = if neighbors.size == 2 { 16.0 } else { 64.0 }
    is_calm =
      neighbors.any(next => mismatch_at(heard, at) <= limit * (mismatch_at(heard, next) + 8.0))
    if is_calm or neighbors.is_empty() { kept.push(at) }
  }

  kept
}

// Returns the noise that a mismatch of 1 between a group's pairs stands for.
fn share_of(top: F64) -> F64 { (1.0 + (top + 2.0) / (9.0 * top)) / 8.0 }

// Returns how much of the pilots' mismatch comes from one path turning at a steady speed.
fn turning_of(heard: [Complex], starts: [Int], path: Int) -> F64 {
  var along = 0.0, power = 0.0
  for at in starts {
    (before, after) = (solve(heard[at..at + 2])[path], solve(heard[at + 2..at + 4])[path])
    middle = before.plus(after).scaled(0.5)
    along += middle.conj().times(after.minus(before)).im
    power += middle.power()
  }

  4.0 * along * along / max(power, 1.0)
}

// What the model knows of the whole frame, as it reads each run.
data Receiver {
  modulation: Modulation,
  top: F64,
  level: F64,
  noise: F64,
  usual_noise: F64,
  calm_noise: F64,
  still_noise: F64,
  groups: F64,
}

// A pair as it was heard. Its points are in levels, and rounding may move them by `wobble`.
data Pair { samples: [Complex; 2], paths: List<Complex>, points: List<Complex>, wobble: F64 }

data Run { start: [Complex; 2], end: [Complex; 2], pairs: List<Pair> }

// Fixed point moves a path by 2, and by a part in 10,000 of how far it goes in a run.
const slack = 12.0

// The samples have a group of pilots at each end.
fn Receiver.read_run(self, heard: [Complex]) -> Reading {
  after = heard.size - 4
  var run = Run { start: paths_from(heard[..4]), end: paths_from(heard[after..]), pairs: [] }
  for at in 4..after by 2 {
    along = F64(at - 1) / F64(after)
    paths = [0, 1].map(k => run.start[k].scaled(1.0 - along).plus(run.end[k].scaled(along)))
    run.pairs.push(@combine(paths, heard[at], heard[at + 1]))
  }

  (surely, maybe) = (@erasures(run, -1.0), @erasures(run, 1.0))
  var verdicts = List<Verdict>()
  for at, pair in run.pairs {
    for point in pair.points {
      readings = [-pair.wobble, 0.0, pair.wobble].map(shift => {
        nearest(@modulation, point.re + shift, point.im + shift)
      })

      verdicts.push(Verdict {
        bits: if readings[0] == readings[2] { readings[1] } else { none },
        is_erased: if_sure(surely[at], maybe[at]),
      })
    }
  }

  Reading { verdicts, has_lost_track: if_sure(@loses_track(run, -1.0), @loses_track(run, 1.0)) }
}

fn Receiver.combine(self, paths: [Complex], early: Complex, late: Complex) -> Pair {
  power = max(power_of(paths), 1.0)
  loudness = (power_of([early, late]) / 2.0).sqrt()
  a = paths[0].conj().times(early).plus(paths[1].times(late.conj()))
  b = paths[1].conj().times(early).minus(paths[0].times(late.conj()))
  Pair {
    samples: [early, late],
    paths: copy paths,
    points: [a.scaled(@top / power), b.scaled(@top / power)],
    wobble: slack * @top * (2.0 + 2.0 * loudness / power.sqrt()) / power.sqrt(),
  }
}

// Says which pairs are erased if every rounding goes against that (a lean of -1), or for it (1).
fn Receiver.erasures(self, run: Run, lean: F64) -> List<Bool> {
  if @is_erased_whole(run, lean) { return run.pairs.map(_ => true) }
  astray = @astray_blocks(run, lean)
  is_troubled = astray.has(true) or run.pairs.any(pair => @is_lost(pair, lean))
  List.filled_by(run.pairs.size, at => {
    (early, late) = (run.pairs[at].samples[0].power(), run.pairs[at].samples[1].power())
    is_amid_astray = astray[..at / 8 + 1].has(true) and astray[at / 8..].has(true)
    power = if is_amid_astray { min(early, late) } else { early + late }
    @is_lost(run.pairs[at], lean) or (is_troubled and power < 9.0 * @level * @level)
  })
}

// Track is lost if a block is astray, if most of the run's blocks are blurred, or if it's in doubt.
fn Receiver.loses_track(self, run: Run, lean: F64) -> Bool {
  if @is_erased_whole(run, -lean) { return false }
  blurred = run.pairs.chunks(8).list().count(block => @is_blurred(block, lean))
  @astray_blocks(run, lean).has(true) or 2 * blurred > run.pairs.size / 8 or @is_in_doubt(run, lean)
}

// The paths grew or shrank by over 0.35 of the way to a boundary, and by more than noise explains,
// and some pair missed widely.
fn Receiver.is_in_doubt(self, run: Run, lean: F64) -> Bool {
  to_boundary = min(power_of(run.start), power_of(run.end)).sqrt() / @top
  (width, noise) = (if @top == 1.0 { 0.35 } else { 0.25 }, min(@shown_noise(run), @usual_noise))
  growth_of(run).sqrt() + 2.0 * lean > to_boundary / F64(8).sqrt()
    and growth_of(run).sqrt() + 2.0 * lean > (12.0 * noise).sqrt()
    and run.pairs.chunks(8).any(block => block.any(pair => {
      @is_off_levels(pair, lean)
        and not @is_lost(pair, -lean)
        and @miss(pair, lean) > width * mean_power(block)
        and @noise_of(@miss(pair, lean), mean_power(block), lean) > 9.0 * noise
    }))
}

// Returns the pilots' noise, less what the run's own move explains.
fn Receiver.shown_noise(self, run: Run) -> F64 {
  turning = 4.0 * distance(run.start, run.end) / F64(run.pairs.size + 2).powi(2)
  max(min(@still_noise, @calm_noise), @calm_noise - turning * share_of(@top))
}

fn Receiver.is_erased_whole(self, run: Run, lean: F64) -> Bool {
  min(stronger_of(run.start), stronger_of(run.end)) < @level or @is_drowned(run, lean)
}

fn Receiver.astray_blocks(self, run: Run, lean: F64) -> List<Bool> {
  (calmest, shown) = (@calmest(run, -lean), @shown_noise(run))
  most_hidden = shown * (1.0 + (32.0 / @groups / @groups).floor())
  run_noise = max(shown, noise_of_straying(run))
  pair_noise = max(run_noise, min(2.0 * calmest, most_hidden))
  run.pairs.chunks(8).map(block => @is_astray(block, run_noise, pair_noise, lean))
}

fn Receiver.is_blurred(self, block: [Pair], lean: F64) -> Bool {
  block.any(pair => @is_off_levels(pair, lean) and not @is_lost(pair, -lean))
    and block.sum(pair => @miss(pair, lean)) / 8.0 / mean_power(block) > 0.25
    and @scatter(block, lean) > 4.0 * @still_noise
}

// Returns the noise of the calmest block, going by its middle pair if that shows less. Rounding
// could make any block that's nearly as calm the calmest.
fn Receiver.calmest(self, run: Run, lean: F64) -> F64 {
  blocks = run.pairs.chunks(8).list()
  least = blocks.map(block => @scatter(block, 1.0)).min() else panic("a block")
  noises = blocks.filter(block => @scatter(block, -1.0) <= least).map(block => {
    middle = block.map(pair => @miss(pair, lean)).sorted()[3]
    min(@scatter(block, lean), 1.5 * @noise_of(middle, mean_power(block), lean))
  })

  (if lean < 0.0 { noises.min() } else { noises.max() }) else panic("a block")
}

fn Receiver.is_drowned(self, run: Run, lean: F64) -> Bool {
  (start, end) = (power_of(run.start), power_of(run.end))
  scatters = run.pairs.chunks(8).map(block => @scatter(block, lean))
  clearance = @top * (1.0 + (64.0 / @groups).floor() / 16.0)
  run.pairs.any(pair => @is_off_levels(pair, lean) and not @is_lost(pair, -lean))
    and (min(start, end) < clearance * (@noise + 2.0 * lean)
      or (start + end) / 2.0 < clearance * scatters.sum() / F64(scatters.size))
}

fn Receiver.is_lost(self, pair: Pair, lean: F64) -> Bool {
  loudness = (power_of(pair.samples) / 2.0).sqrt()
  silence = max(@level, power_of(pair.paths).sqrt() / 2.0)
  stronger_of(pair.paths) < @level + lean * slack or loudness * @top < silence + lean * slack
}

fn Receiver.is_astray(self, block: [Pair], run_noise: F64, pair_noise: F64, lean: F64) -> Bool {
  strays = block.filter(pair => @is_off_levels(pair, lean) and not @is_lost(pair, -lean))
  worst = strays.map(pair => @miss(pair, lean)).max() else return false
  mean = block.sum(pair => @miss(pair, lean)) / 8.0 / mean_power(block)
  @noise_of(worst, mean_power(block), lean) > 16.0 * pair_noise
    or (mean > 0.25 and @scatter(block, lean) > 8.0 * run_noise)
    or (mean > 0.375 and @scatter(block, lean) > 2.5 * @still_noise)
}

fn Receiver.scatter(self, block: [Pair], lean: F64) -> F64 {
  @noise_of(block.sum(pair => @miss(pair, lean)) / 8.0, mean_power(block), lean)
}

fn mean_power(block: [Pair]) -> F64 { max(block.sum(pair => power_of(pair.paths)) / 8.0, 1.0) }

// A turn counts for a 32nd of what a change of magnitude does.
fn noise_of_straying(run: Run) -> F64 {
  max(noise_of_move(run, growth_of(run)), noise_of_move(run, distance(run.start, run.end)) / 32.0)
}

fn growth_of(run: Run) -> F64 {
  [0, 1].sum(k => (run.start[k].power().sqrt() - run.end[k].power().sqrt()).powi(2))
}

fn noise_of_move(run: Run, moved: F64) -> F64 {
  moved * min(moved / (power_of(run.start) + power_of(run.end)), 2.0)
}

fn Receiver.is_off_levels(self, pair: Pair, lean: F64) -> Bool {
  @miss(pair, lean) > power_of(pair.paths) / 8.0 + 3072.0
}

// Returns the mean distance of a pair's axes from their nearest levels, times its paths' power.
fn Receiver.miss(self, pair: Pair, lean: F64) -> F64 {
  axes = pair.points.flat_map(point => [point.re, point.im])
  total = axes.sum(axis => (axis.abs() - min(2.0 * (axis.abs() / 2.0).floor() + 1.0, @top)).abs())
  max(total / 4.0 + lean * pair.wobble / 16.0, 0.0) * power_of(pair.paths)
}

// Returns the variance of the Gaussian noise that would cause this miss.
fn Receiver.noise_of(self, miss: F64, power: F64, lean: F64) -> F64 {
  min(pi / 2.0 * miss * miss / power / (@top * @top) * (1.0 + 0.03 * lean), F64(1 << 32))
}

fn power_of(values: [Complex]) -> F64 { values.sum(value => value.power()) }

fn distance(a: [Complex], b: [Complex]) -> F64 { power_of([a[0].minus(b[0]), a[1].minus(b[1])]) }

// Pilots are a known pair, so combining them with the roles swapped gives the paths.
fn solve(pair: [Complex]) -> [Complex; 2] {
  pilot = Complex { re: 1.0, im: 1.0 }
  (early, late) = (pair[0].times(pilot.conj()).scaled(0.25), pair[1].times(pilot).scaled(0.25))
  [early.minus(late), early.plus(late)]
}

fn paths_from(group: [Complex]) -> [Complex; 2] {
  (before, after) = (solve(group[..2]), solve(group[2..]))
  [to_whole(before[0].plus(after[0]).scaled(0.5)), to_whole(before[1].plus(after[1]).scaled(0.5))]
}

// An estimate is kept as a sample, so whether it's usable is never a close call.
fn to_whole(path: Complex) -> Complex {
  Complex { re: min((path.re + 0.5).floor(), 32_767.0), im: min((path.im + 0.5).floor(), 32_767.0) }
}

fn stronger_of(paths: [Complex]) -> F64 { max(paths[0].power(), paths[1].power()).sqrt() }

fn nearest(modulation: Modulation, re: F64, im: F64) -> Text {
  codes = gray_codes(modulation)
  axes: List<F64> = if modulation is :bpsk { [(re + im) / 2.0] } else { [re, im] }
  var bits = ""
  for axis in axes {
    distances = List.filled_by(codes.size, k => (axis - F64(2 * k - codes.size + 1)).abs())
    bits.add(codes[distances.find_min_by(distance => distance) else panic("a level")])
  }

  bits
}
