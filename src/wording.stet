// How every report words a number or an effort.
import ./times { format_time }

// Numbers are as wide here as a survey's totals.
pub fn number_text(number: i128) -> Text { number.text().with_commas() }

pub fn with_noun(number: i128, singular: Str, plural: Str) -> Text {
  "{number_text(number)} {if number == 1 { singular } else { plural }}"
}

pub fn effort_text(presses: i128, waiting: i128) -> Text {
  "{with_noun(presses, "press", "presses")}, {format_time(waiting)} of waiting"
}
