// The checklist that colleagues and referees are both recorded on. A tick is saved by its name, so
// a kind can be reworded, but mustn't be renamed or given another meaning.
pub table Area | label: Str {
  evidence     | "Evidence"
  measurement  | "Measurement"
  science      | "Science"
  writing      | "Writing"
}

pub table Weakness | area: Area   | label: Str                  | hint: Str {
  stability        | :evidence    | "Missing stability tests"   | "No aging under light, heat or damp, or no ISOS protocol"
  samples          | :evidence    | "Too few samples"           | "Only a champion cell, or no spread across batches"
  controls         | :evidence    | "Missing controls"          | "No reference cell made and measured alongside"
  certification    | :evidence    | "No independent check"      | "A record efficiency that no outside lab confirmed"
  steady_state     | :measurement | "No stabilized output"      | "No tracking at the maximum power point"
  hysteresis       | :measurement | "Hysteresis not shown"      | "One scan direction, or no scan rate given"
  current          | :measurement | "Current doesn't match EQE" | "The integrated EQE is missing or disagrees"
  calibration      | :measurement | "Unclear test conditions"   | "Mask, active area or light calibration left out"
  mechanism        | :science     | "Unsupported mechanism"     | "The data allow other explanations"
  materials        | :science     | "Thin materials analysis"   | "Too little on structure, composition or interfaces"
  losses           | :science     | "No loss analysis"          | "Nothing on where voltage or fill factor is lost"
  scale            | :science     | "Scale-up not addressed"    | "Tiny cells only, or cost and toxicity ignored"
  novelty          | :writing     | "Unclear novelty"           | "Not set against the best published work"
  overclaiming     | :writing     | "Overstated claims"         | "The title or conclusions go beyond the results"
  methods          | :writing     | "Incomplete methods"        | "Another lab couldn't make the same cell"
  figures          | :writing     | "Unclear figures"           | "Missing units, error bars or readable labels"
}
