import json

const example = Standards {
  holmium: [
    Peak { reference_pm: 241_130, tolerance_pm: 1_000 },
    Peak { reference_pm: 536_640, tolerance_pm: 3_000 },
  ],
  dichromate: [
    Level { wavelength_pm: 235_000, certified: 0.748, tolerance: 0.01 },
    Level { wavelength_pm: 313_000, certified: 0.292, tolerance: 0 },
  ],
}

fn judged(holmium_pm: List<Wavelength>, dichromate: List<Absorbance>) -> (Bool, Bool)? {
  verdict = try example.judge(Readings { holmium_pm, dichromate })
  (verdict.wavelength_passed, verdict.photometric_passed)
}

test "a reading right at its tolerance passes" {
  expect judged([240_130, 539_640], [0.738, 0.292]) == (true, true)
  expect judged([242_130, 533_640], [0.758, 0.292]) == (true, true)
}

test "a peak one picometre further out fails" {
  expect judged([240_129, 536_640], [0.748, 0.292]) == (false, true)
  expect judged([241_130, 539_641], [0.748, 0.292]) == (false, true)
}

test "an absorbance one millionth further out fails" {
  expect judged([241_130, 536_640], [0.758001, 0.292]) == (true, false)
  expect judged([241_130, 536_640], [0.748, 0.291999]) == (true, false)
}

test "readings in the wrong order fail" {
  expect judged([536_640, 241_130], [0.292, 0.748]) == (false, false)
}

test "there's no verdict if a reading is missing or left over" {
  expect judged([], []) is none
  expect judged([241_130], [0.748, 0.292]) is none
  expect judged([241_130, 536_640], [0.748, 0.292, 0.292]) is none
}

test "a fraction of a picometre, or of a millionth, is refused and not rounded" {
  expect json.try_decode<Readings>(`{"holmium_pm":[241130],"dichromate":[0.758]}`) is not none
  expect json.try_decode<Readings>(`{"holmium_pm":[241130.4],"dichromate":[0.758]}`) is none
  expect json.try_decode<Readings>(`{"holmium_pm":[241130],"dichromate":[0.7580004]}`) is none
}
