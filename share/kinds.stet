// The kinds of result that astronomers record.

pub table Kind | label: Str {
  catalog      | "Catalog"
  image        | "Image"
  calibration  | "Calibration"
  spectrum     | "Spectrum"
  light_curve  | "Light curve"
  model        | "Model"
  figure       | "Figure"
  other        | "Other"
}
