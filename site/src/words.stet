// How the page writes its figures and its refusals.
import ./rules/menu { Stage }
import ./rules/revision { Refusal }

pub fn money(dollars: Int) -> Text { "${dollars.with_commas()}" }

pub fn duration(minutes: Int) -> Text {
  match (minutes / 60, minutes % 60) {
    (0, rest) => "{rest} min"
    (hours, 0) => "{hours} h"
    (hours, rest) => "{hours} h {rest} min"
  }
}

expect [0, 59, 60, 135].map(duration) == ["0 min", "59 min", "1 h", "2 h 15 min"]

pub fn reason(refusal: Refusal) -> Text {
  match refusal {
    :has_come_out(pet) => "{pet} has already come out, and can't be removed or skipped."
    :is_over(pet, stage) => "That would change {pet}'s {noun(stage)}, which is over."
    :is_too_late_for(pet, stage) =>
      "It's too late to add {pet}'s {noun(stage)}, since a later stage has begun."
    :shortens_bath(pet) => "That would shorten {pet}'s bath, which has begun."
    :ends_in_the_past(pet, stage) => "That would make {pet}'s {noun(stage)} end before now."
    :changes_setup => "The prices and the van can't change while a visit is under way."
    :has_no_plan | :ends_later => "That can't be fitted around the work that has begun."
  }
}

fn noun(stage: Stage) -> Str {
  if stage == :dryer { "drying" } else { stage.name }
}
