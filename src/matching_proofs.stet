// What holds of a matching, and of the search for a chain. Nothing here is compiled.
part of matching

spec fn Matching.holds(self, slots: [Int]) -> Bool {
  @slot_of.size == slots.size and every item, slot in slots { @slot_of[item] == slot }
}

spec fn Matching.is_full(self) -> Bool {
  every slot in @slot_of { slot is not none }
}

// The two lists agree, and no item is in a forbidden slot.
spec fn Matching.is_sound(self, problem: Problem) -> Bool { @is_sound_but_for(problem, none) }

// The same, but one slot has been left, and item_in doesn't say so yet.
spec fn Matching.is_sound_but_for(self, problem: Problem, vacant: Int?) -> Bool {
  @slot_of.size == problem.item_count
    and @item_in.size == problem.slot_count
    and (if vacant is some(slot) { 0 <= slot < problem.slot_count })
    and (every item, held in @slot_of {
      if held is some(slot) {
        0 <= slot < problem.slot_count
          and problem.is_permitted[item][slot]
          and @item_in[slot] == item
          and vacant != slot
      }
    })
    and every slot, holder in @item_in {
      if holder is some(item) and vacant != slot {
        0 <= item < problem.item_count and @slot_of[item] == slot
      }
    }
}

// The newcomer has a slot, and so does each item that had one before.
spec fn Matching.has_added(self, before: Matching, newcomer: Int) -> Bool {
  @slot_of.size == before.slot_of.size and every item, slot in @slot_of {
    slot is not none or (item != newcomer and before.slot_of[item] is none)
  }
}

// Each item that wants a slot may use it, and is the newcomer or has a slot that's wanted in turn.
spec fn Matching.has_chains(self, problem: Problem, newcomer: Int, wanted_by: [Int?]) -> Bool {
  wanted_by.size == problem.slot_count
    and @slot_of.size == problem.item_count
    and 0 <= newcomer < problem.item_count
    and every slot, wanter in wanted_by {
      if wanter is some(item) {
        0 <= item < problem.item_count
          and problem.is_permitted[item][slot]
          and @is_reached(newcomer, wanted_by, item)
      }
    }
}

spec fn Matching.is_reached(self, newcomer: Int, wanted_by: [Int?], item: Int) -> Bool {
  require 0 <= item < @slot_of.size

  if @slot_of[item] is some(slot) {
    0 <= slot < wanted_by.size and wanted_by[slot] is not none
  } else {
    item == newcomer
  }
}

// The items are the newcomer and those in the wanted slots, each once.
spec fn Matching.has_searched(
  self,
  problem: Problem,
  newcomer: Int,
  items: [Int],
  wanted_by: [Int?],
) -> Bool {
  @has_chains(problem, newcomer, wanted_by)
    and @item_in.size == problem.slot_count
    and items.size > 0
    and items[0] == newcomer
    and items.all_distinct(item => item)
    and (every item in items {
      0 <= item < problem.item_count and @is_reached(newcomer, wanted_by, item)
    })
    and every slot, wanter in wanted_by {
      wanter is none or (@item_in[slot] is some(item) and items.has(item))
    }
}

// Each of the first count slots that an item may use is wanted.
spec fn was_tried(
  problem: Problem,
  item: Int,
  count: Int,
  off_limits: Int?,
  wanted_by: [Int?],
) -> Bool {
  0 <= item < problem.item_count
    and count <= wanted_by.size == problem.slot_count
    and every slot in 0..count {
      not problem.is_permitted[item][slot] or off_limits == slot or wanted_by[slot] is not none
    }
}

// Items have only gone to slots that they wanted, and no slot has been left empty.
spec fn Matching.has_followed(self, before: Matching, wanted_by: [Int?]) -> Bool {
  @slot_of.size == before.slot_of.size
    and @item_in.size == before.item_in.size == wanted_by.size
    and (every item, held in @slot_of {
      held == before.slot_of[item]
        or (held is some(slot) and 0 <= slot < wanted_by.size and wanted_by[slot] == item)
    })
    and every slot, holder in @item_in { holder is not none or before.item_in[slot] is none }
}
