// Why an input was refused. A call that fails changes nothing.
pub type Problem =
  | not_finite
  | bad_cell_size
  | too_few_corners
  | empty_field
  | field_too_large
  | too_far
  | bad_boom
  | bad_look_ahead
  | wrong_section_count
  | bad_min_area
  | bad_delay
  | bad_top_speed
  | bad_longest_gap
  | bad_time
  | false_fix
  | not_timed

Problem is Shown {
  fn text(self) -> Text {
    match self {
      :not_finite => "a position or a heading isn't a finite number"
      :bad_cell_size => "the cell size must be a positive number of metres"
      :too_few_corners => "a boundary, a hole or a zone needs at least three corners"
      :empty_field => "the field would have no cells in it"
      :field_too_large => "the field is over 524,288 cells across, so it needs a larger cell size"
      :too_far => "a position is over 1,048,576 cells from the field's south-west corner"
      :bad_boom => "a boom needs 1 to 1,024 sections, each a positive number of metres wide"
      :bad_look_ahead => "a look-ahead's length and skip must be finite, and not negative"
      :wrong_section_count => "a move needs one Bool for each of the boom's sections"
      :bad_min_area => "the least area of a patch must be a number"
      :bad_delay => "a gate's delays must be from 0 to 10 seconds"
      :bad_top_speed => "the top speed must be positive and finite"
      :bad_longest_gap => "the longest gap between poses must be positive and finite"
      :bad_time => "a time must be finite and not go back, and two poses can't share one"
      :false_fix => "the boom couldn't have reached that position or heading in the time"
      :not_timed => "timed driving hasn't begun, or an untimed move has ended it"
    }
  }
}
