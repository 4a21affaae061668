import ./curve
import ./fixtures { assess_plain, assess_text, assess_with, cubic_method }
import ./method { Method }

test "numbers have three significant digits" {
  numbers = [0.0, 1.0, -12.345, 999.6, 123456.0, 0.00012345, 1.2345e-7, 9.999e-7, 2.5e12]
  expect numbers.map(number => rounded(number)).join(" ")
    == "0 1 -12.3 1,000 123,000 0.000123 1.23e-7 1e-6 2.5e12"
}

test "a share isn't rounded to nothing or to everything" {
  expect [0.0, 1e-9, 0.5, 0.99999, 1.0].map(part => share(part, 1.0)).join(" ")
    == "0% <0.1% 50.0% >99.9% 100.0%"
  expect share(0.0, 0.0) == "0%"
}

test "a record may use none of the life, or more than all of it" {
  expect life_used(assess_plain([5, 5])) == "This record of 1 s uses none of the fatigue life."
  expect life_used(assess_plain([0, 20000])) == "This record of 1 s uses 400% of the fatigue life."
}

test "a range just under a nearly flat end of the curve doesn't give an infinite life" {
  flat_end = curve.parse("range_mpa,cycles\n200,1e5\n100,1e7\n99.9,1e10\n")
  expect life_used(assess_with(Method { curve: flat_end, modulus: 200.0 }, [0, 451]))
    .ends_with("which would last more than 1e308 such records.")
}

test "gaps in the log and cycles beyond the curve get a warning" {
  expect warnings(assess_plain([0, 1000, 0], "0,2,Run\n")).is_empty()
  expect warnings(assess_plain([0, 1001, 1000], "0,0.5,Run\n")) == [
    "The log doesn't cover 1.5 s of the record.",
    "The fatigue curve ends at 1000 MPa, and was extended for 1 larger cycle.",
  ]
}

test "a gap gets its warning, even if the log has an entry that's named like one" {
  expect warnings(assess_plain([0, 1, 0], "0,1,(Not Logged)\n"))
    == ["The log doesn't cover 2 s of the record."]
}

test "a hole's warning comes last, and has the time on the record's clock" {
  at = "2027-01-08T06"
  (zone, shown) = each(("", ""), ("Z", " UTC"))
  rows = "{at}:00:00{zone},0\n{at}:00:01{zone},1001\n{at}:05:01{zone},1001\n"
  expect warnings(assess_text(cubic_method(), "time,microstrain\n{rows}")) == [
    "The log doesn't cover 5.02 min of the record.",
    "The fatigue curve ends at 1000 MPa, and was extended for 1 larger cycle.",
    "The record has 1 hole with no samples, 5 min in all. The longest starts at 2027-01-08 06:00:01{shown}.",
  ]
}

test "it's the corrected range that may be beyond the curve" {
  method = Method { ..cubic_method(), ultimate: 801.0 }
  expect warnings(assess_with(method, [0, 800], "0,1,Run\n"))
    == ["The fatigue curve ends at 1000 MPa, and was extended for 1 larger cycle."]
}

test "the points that the gate dropped are told apart from those that were counted" {
  expect counts(assess_with(Method { ..cubic_method(), gate: 40.0 }, [0, 50, 20, 60, 90, 0]))
    == "6 samples give 3 turning points, in 0 full cycles and 2 half cycles. The 40 MPa gate dropped 2 other points."
}

test "a length of time has a unit to suit it" {
  expect [119, 120, 7140, 7200, 86_400].map(seconds => duration(seconds * clock.second)).join(", ")
    == "119 s, 2 min, 119 min, 2 h, 24 h"
}

type Power = Int where -1074 <= it <= 1023

test "any damage that can be assessed is put in figures" (power: Power) {
  damage = each(F64(2).pow(F64(power)), F64.from_bits(1), F64.max_value())
  sentence = life_used(Assessment { ..assess_plain([0, 1]), damage })
  expect not sentence.contains("Infinity") and not sentence.contains("NaN")
  expect not sentence.contains("none") and not sentence.contains(" 0% ")
}
