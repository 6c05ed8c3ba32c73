// A level's name may have several words, but mustn't be mistaken for more of the phrase.

import secref { Level, Outline }
import ./samples { level }

fn schedules(name: Str) -> List<Level> {
  [level("Schedule", :continuous), level("Part", :restarting), level(name, :continuous)]
}

// With the first, "Part 1 of Schedule 2" would be the phrase for two different parts.
test "a name can't spell out a citation, and then go on with the phrase" {
  name = each("Part 1 of Schedule", "Schedule 1, Part", "Parts 1 to", "this Part and Schedule")
  expect Outline.new(schedules(name), []) fails :bad_name(2)
}

test "other names may have the words of a phrase, or another level's name" {
  name = each("Schedule of Fees", "Term and Condition", "Schedule 1 rule", "Party to the Deed")
  expect Outline.new(schedules(name), []).levels.size == 3
}
