// The reasons why the package refuses a request.

pub type Problem =
  | no_data
  | bad_min_length(Int)
  | required_outside_data(Int)
  // The two edges are required boundaries or ends of the data.
  | piece_too_short(Int, Int)
  | negative_count(Int)  // Its position.
  | counts_too_large
  | not_finite(Int)  // The measurement's position.
  | measurements_too_far_apart
  | bad_setting(Text)       // The name of an option or of a prior's field.
  | bad_evidence(Int, Int)  // The piece's start and end.
  | bad_level(Int, Int)     // The piece's start and end.
  | missing_outside_data(Int)
  | bad_exposure(Int)            // Its position.
  | count_without_exposure(Int)  // Its position.
  | wrong_number_of_exposures
  | exposures_too_extreme

pub Problem is Shown {
  fn text(self) -> Text {
    match self {
      :no_data => "there is no data"
      :bad_min_length(length) => "the minimum length is {length}, and has to be at least 1"
      :required_outside_data(at) => "the required boundary {at} is outside the data"
      :piece_too_short(start, end) => "the piece from {start} to {end} is under the minimum length"
      :negative_count(at) => "count {at} is negative"
      :counts_too_large => "the counts add up to more than 10^12, so treat them as measurements"
      :not_finite(at) => "measurement {at} isn't a finite number"
      :measurements_too_far_apart => "the measurements are too far apart to square their distances"
      :bad_setting(name) => "{name} is out of range"
      :bad_evidence(start, end) => "the model's log evidence from {start} to {end} isn't finite"
      :bad_level(start, end) => "the model's level from {start} to {end} isn't finite"
      :missing_outside_data(at) => "the missing position {at} is outside the data"
      :bad_exposure(at) => "exposure {at} is negative, or isn't a finite number"
      :count_without_exposure(at) => "count {at} is above 0, but its exposure is 0"
      :wrong_number_of_exposures => "there has to be one exposure for each count"
      :exposures_too_extreme => "the exposures are too large, small or far apart for a sound answer"
    }
  }
}
