// The lemmas that weigh a packet's parity against its length.

import ../body { Plan, checked_blocks, repairable_runs }
import ../header { MessageSize }
import ../layout { Format, Spacing, block_count }

pub proof fn packet_is_short_enough(format: Format, message_size: MessageSize) {
  spec plan = Plan(format, message_size)

  claim 10 * plan.packet_length() <= 16 * format.frame_size(message_size) + 5000

  (blocks, spacing) = (checked_blocks(format.modulation, message_size), plan.format.pilot_spacing)
  plain = block_count(format.modulation, message_size)
  all = block_count(format.modulation, plan.seal.size())
  blocks_are_few_enough(plain, blocks, spacing, repairable_runs(blocks, spacing), all)
}

proof fn blocks_are_few_enough(plain: Size, blocks: Int, spacing: Spacing, runs: Int, all: Int) {
  require 0 <= blocks <= plain + 2, spacing == 1 or 16 * spacing * spacing <= blocks
  require runs == ((blocks + 4).ceil_div(spacing) + 22).ceil_div(8)
  require 0 <= all <= blocks + 4 + 2 * runs * spacing

  claim 10 * (208 + 16 * all + 4 * all.ceil_div(spacing)) <= 16 * (16 * plain + 4) + 5000
}

pub proof fn runs_are_enough(
  blocks: Int,
  spacing: Spacing,
  runs: Int,
  all: Int,
  gap: Int,
  touched: Int,
) {
  require blocks >= 0, runs == ((blocks + 4).ceil_div(spacing) + 22).ceil_div(8)
  require 0 <= all <= blocks + 4 + 2 * runs * spacing
  require gap <= 20 or 10 * gap <= 208 + 16 * all + 4 * all.ceil_div(spacing)
  require (touched - 2) * (16 * spacing + 4) <= gap + 2

  claim touched <= runs by { cases spacing }
}
