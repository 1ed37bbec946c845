// What an instrument is checked against, and whether its readings pass. Wavelengths are whole
// picometres and absorbances are exact decimals, so nothing here is rounded.
import json { Json }

// The ranges only keep out nonsense. A badly wrong reading has to fit, so that it can fail.
pub type Wavelength = Int where 1 <= it <= 1_000_000_000
pub type WavelengthTolerance = Int where 0 <= it <= 1_000_000_000

pub type AbsorbanceUnits = Decimal(6)
pub type Absorbance = AbsorbanceUnits where -100 <= it <= 100
pub type AbsorbanceTolerance = AbsorbanceUnits where 0 <= it <= 100

// A peak of the holmium oxide filter.
pub data Peak { reference_pm: Wavelength, tolerance_pm: WavelengthTolerance }

// The potassium dichromate standard's certified absorbance at one wavelength.
pub data Level { wavelength_pm: Wavelength, certified: Absorbance, tolerance: AbsorbanceTolerance }

// Neither list may be empty, or that half of a check would pass with nothing measured.
pub type Peaks = List<Peak> where 1 <= it.size <= 100
pub type Levels = List<Level> where 1 <= it.size <= 100

pub data Standards { holmium: Peaks, dichromate: Levels }
pub Standards is Json { is_saved = true }

// What a technician measured, in the order of the standards.
pub data Readings { holmium_pm: List<Wavelength>, dichromate: List<Absorbance> }
pub Readings is Json { is_saved = true }

pub fn Peak.accepts(self, measured_pm: Wavelength) -> Bool {
  (measured_pm - @reference_pm).abs() <= @tolerance_pm
}

pub fn Level.accepts(self, measured: Absorbance) -> Bool {
  (measured.units - @certified.units).abs() <= @tolerance.units
}

pub data Verdict { wavelength_passed: Bool, photometric_passed: Bool }

pub fn Verdict.passed(self) -> Bool { @wavelength_passed and @photometric_passed }

// Returns none unless there's exactly one reading for each peak and each level.
pub fn Standards.judge(self, readings: Readings) -> Verdict? {
  claim (result is not none)
    == (readings.holmium_pm.size == @holmium.size and readings.dichromate.size == @dichromate.size)
  claim if result is some(verdict) {
    verdict.wavelength_passed == peaks_are_within(@holmium, readings.holmium_pm)
      and verdict.photometric_passed == levels_are_within(@dichromate, readings.dichromate)
  }

  // One bad reading fails the whole check, however good the others are.
  claim if result is some(verdict) {
    verdict.passed()
      == (peaks_are_within(@holmium, readings.holmium_pm)
        and levels_are_within(@dichromate, readings.dichromate))
  }

  if readings.holmium_pm.size != @holmium.size or readings.dichromate.size != @dichromate.size {
    return none
  }

  var verdict = Verdict { wavelength_passed: true, photometric_passed: true }
  for i, peak in @holmium {
    if not peak.accepts(readings.holmium_pm[i]) { verdict.wavelength_passed = false }
  }

  for i, level in @dichromate {
    if not level.accepts(readings.dichromate[i]) { verdict.photometric_passed = false }
  }

  verdict
}

// One reading beside what it should have been, for people to read. `expected`, `tolerance` and
// `measured` are picometres for holmium, and absorbances for dichromate.
pub data Comparison {
  standard: Text,
  wavelength_pm: Wavelength,
  expected: Text,
  tolerance: Text,
  measured: Text,
  is_within: Bool,
}

pub fn Standards.compare(self, readings: Readings) -> List<Comparison> {
  require readings.holmium_pm.size == @holmium.size, readings.dichromate.size == @dichromate.size
  claim result.size == @holmium.size + @dichromate.size
  claim every i in 0..@holmium.size { shows_peak(result[i], @holmium[i], readings.holmium_pm[i]) }

  claim every i in 0..@dichromate.size {
    shows_level(result[@holmium.size + i], @dichromate[i], readings.dichromate[i])
  }

  var comparisons = List<Comparison>()
  for i, peak in @holmium {
    comparisons.push(Comparison {
      standard: "holmium",
      wavelength_pm: peak.reference_pm,
      expected: "{peak.reference_pm}",
      tolerance: "{peak.tolerance_pm}",
      measured: "{readings.holmium_pm[i]}",
      is_within: peak.accepts(readings.holmium_pm[i]),
    })
  }

  for i, level in @dichromate {
    comparisons.push(Comparison {
      standard: "dichromate",
      wavelength_pm: level.wavelength_pm,
      expected: "{level.certified}",
      tolerance: "{level.tolerance}",
      measured: "{readings.dichromate[i]}",
      is_within: level.accepts(readings.dichromate[i]),
    })
  }

  comparisons
}

// An auditor never finds a bad reading in a pass, and a failure's mail always has one to name.
pub proof fn comparisons_explain_the_verdict(standards: Standards, readings: Readings) {
  claim if standards.judge(readings) is some(verdict) {
    verdict.passed() == standards.compare(readings).all(compared => compared.is_within)
  }
}

spec fn shows_peak(shown: Comparison, peak: Peak, measured: Wavelength) -> Bool {
  shown.standard == "holmium"
    and shown.wavelength_pm == peak.reference_pm
    and shown.expected == "{peak.reference_pm}"
    and shown.tolerance == "{peak.tolerance_pm}"
    and shown.measured == "{measured}"
    and shown.is_within == peak_is_within(peak, measured)
}

spec fn shows_level(shown: Comparison, level: Level, measured: Absorbance) -> Bool {
  shown.standard == "dichromate"
    and shown.wavelength_pm == level.wavelength_pm
    and shown.expected == "{level.certified}"
    and shown.tolerance == "{level.tolerance}"
    and shown.measured == "{measured}"
    and shown.is_within == level_is_within(level, measured)
}

spec fn peak_is_within(peak: Peak, measured: Wavelength) -> Bool {
  peak.reference_pm - peak.tolerance_pm <= measured <= peak.reference_pm + peak.tolerance_pm
}

spec fn level_is_within(level: Level, measured: Absorbance) -> Bool {
  level.certified.units - level.tolerance.units
    <= measured.units
    <= level.certified.units + level.tolerance.units
}

spec fn peaks_are_within(peaks: [Peak], measured: [Wavelength]) -> Bool {
  peaks.size == measured.size and every i in 0..peaks.size { peak_is_within(peaks[i], measured[i]) }
}

spec fn levels_are_within(levels: [Level], measured: [Absorbance]) -> Bool {
  levels.size == measured.size
    and every i in 0..levels.size { level_is_within(levels[i], measured[i]) }
}
