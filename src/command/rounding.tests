// The command with --decimals.
import server/scenarios { CommandResult }
import ../kit_model { KitModel, KitPlan }
import ../main { with_tool }
import ../model { Model, Plan }
import ../rounding { Decimals }
import ../rounding_model { round_csv }
import ./helpers { header, header_with_kit, kit_columns, run_diary, unclear }

test "a number is rounded once, after it's converted, and a half goes up" with scenarios {
  diary = """
    2027-01-03 Reef
      pH 7.25
      pH 7.35
      pH 7.249999999
      NO3 9.95 ppm
      NO3-N 0.14 mg/L
    """
  output = """
    2,2027-01-03,Reef,pH,exact,7.3,,,,,pH 7.25
    3,2027-01-03,Reef,pH,exact,7.4,,,,,pH 7.35
    4,2027-01-03,Reef,pH,exact,7.2,,,,,pH 7.249999999
    5,2027-01-03,Reef,NO3,exact,10,,,mg/L,,NO3 9.95 ppm
    6,2027-01-03,Reef,NO3,exact,0.6,,,mg/L,,NO3-N 0.14 mg/L
    """
  with_tool(() => {
    expect run_diary(diary, options: "--decimals 1")
      == CommandResult { stdout: "{header}{output}\n" }
  })
}

test "a rounded number has no zeros at the end of its decimals" with scenarios {
  diary = """
    2027-01-03 Reef
      NO3-N 2.5 mg/L
      NO3-N 3.66 mg/L
      NO3 10 ppm
      KH 143 ppm
      pH 7.2
    """
  output = """
    2,2027-01-03,Reef,NO3,exact,11.07,,,mg/L,,NO3-N 2.5 mg/L
    3,2027-01-03,Reef,NO3,exact,16.2,,,mg/L,,NO3-N 3.66 mg/L
    4,2027-01-03,Reef,NO3,exact,10,,,mg/L,,NO3 10 ppm
    5,2027-01-03,Reef,KH,exact,8.01,,,dKH,,KH 143 ppm
    6,2027-01-03,Reef,pH,exact,7.2,,,,,pH 7.2
    """
  with_tool(() => {
    expect run_diary(diary, options: "--decimals 2")
      == CommandResult { stdout: "{header}{output}\n" }
  })
}

test "a large number is rounded exactly to 9 decimals" with scenarios {
  diary = """
    2027-01-03 Reef
      NO3-N 0.123456789 mg/L
      NO3-N 8999999999.999999999 mg/L
      nitrate 5.25 ppm
    """
  output = """
    2,2027-01-03,Reef,NO3,exact,0.546543205,,,mg/L,,NO3-N 0.123456789 mg/L
    3,2027-01-03,Reef,NO3,exact,39842999999.999999996,,,mg/L,,NO3-N 8999999999.999999999 mg/L
    4,2027-01-03,Reef,,,,,,,unclear_basis,nitrate 5.25 ppm
    """
  with_tool(() => {
    stderr = "tankcsv: standard input:4: {unclear}: nitrate 5.25 ppm\n"
    expect run_diary(diary, options: "--decimals 9")
      == CommandResult { exit_code: 1, stdout: "{header}{output}\n", stderr }
  })
}

test "bounds and ranges are rounded too" with scenarios {
  diary = """
    2027-01-03 Reef
      NO3 100 ppm
      NO3 2.5 ppm
      NO3-N 1-2 mg/L
      NO3-N <2 mg/L
      NO3-N >10 mg/L
    """
  output = """
    2,2027-01-03,Reef,NO3,exact,100,,,mg/L,,NO3 100 ppm
    3,2027-01-03,Reef,NO3,exact,3,,,mg/L,,NO3 2.5 ppm
    4,2027-01-03,Reef,NO3,range,,4,9,mg/L,,NO3-N 1-2 mg/L
    5,2027-01-03,Reef,NO3,below,,,9,mg/L,,NO3-N <2 mg/L
    6,2027-01-03,Reef,NO3,above,,44,,mg/L,,NO3-N >10 mg/L
    """
  with_tool(() => {
    expect run_diary(diary, options: "--decimals 0")
      == CommandResult { stdout: "{header}{output}\n" }
  })
}

test "a number under one step is left unrounded, in any column" with scenarios {
  diary = """
    2027-01-03 Reef
      PO4 30 ppb
      PO4 149 ppb
      PO4 <20 ppb
      PO4 <100 ppb
      PO4 <101 ppb
      PO4 60-120 ppb
      ammonia 0.25-0.5 ppm
      NO3-N 0.05 mg/L
      NO3-N 0.01 mg/L
    """
  output = """
    2,2027-01-03,Reef,PO4,exact,0.03,,,mg/L,,PO4 30 ppb
    3,2027-01-03,Reef,PO4,exact,0.1,,,mg/L,,PO4 149 ppb
    4,2027-01-03,Reef,PO4,below,,,0.02,mg/L,,PO4 <20 ppb
    5,2027-01-03,Reef,PO4,below,,,0.1,mg/L,,PO4 <100 ppb
    6,2027-01-03,Reef,PO4,below,,,0.2,mg/L,,PO4 <101 ppb
    7,2027-01-03,Reef,PO4,range,,0.06,0.2,mg/L,,PO4 60-120 ppb
    8,2027-01-03,Reef,ammonia,range,,0.2,0.5,mg/L,,ammonia 0.25-0.5 ppm
    9,2027-01-03,Reef,NO3,exact,0.2,,,mg/L,,NO3-N 0.05 mg/L
    10,2027-01-03,Reef,NO3,exact,0.04427,,,mg/L,,NO3-N 0.01 mg/L
    """
  with_tool(() => {
    expect run_diary(diary, options: "--decimals 1")
      == CommandResult { stdout: "{header}{output}\n" }
  })
}

test "rounding never takes an upper bound to zero, or closes a range" with scenarios {
  diary = """
    2027-01-03 Reef
      nitrate ND
      nitrate 0
      KH <5 ppm
      pH 7.2-7.4
      nitrate 0.1
    """
  output = """
    2,2027-01-03,Reef,NO3,below,,,0.4427,mg/L,,nitrate ND,Hach
    3,2027-01-03,Reef,NO3,below,,,0.4427,mg/L,,nitrate 0,Hach
    4,2027-01-03,Reef,KH,below,,,0.28,dKH,,KH <5 ppm,
    5,2027-01-03,Reef,pH,range,,7,8,,,pH 7.2-7.4,
    6,2027-01-03,Reef,NO3,exact,0.4427,,,mg/L,,nitrate 0.1,Hach
    """
  kits = "{kit_columns}\nHach,NO3-N,mg/L,0.1,,2027-01-01\n"
  with_tool(() => {
    expect run_diary(diary, kits, options: "--decimals 0")
      == CommandResult { stdout: "{header_with_kit}{output}\n" }
  })
}

test "rounding hides no ammonia, and moves no bound inward" with scenarios {
  diary = """
    2027-01-03 Reef
      ammonia 0.25 ppm
      ammonia 0
      ammonia 0.25-1
      ammonia >0.4
      ammonia 0.999
      ammonia 1.5
      NO3-N <0.5 mg/L
      NO3 >2.5 ppm
      pH 7.8-9.2
      NO3 0-5 ppm
      PO4 0 ppb
    """
  output = """
    2,2027-01-03,Reef,ammonia,exact,0.25,,,mg/L,,ammonia 0.25 ppm,API
    3,2027-01-03,Reef,ammonia,below,,,0.25,mg/L,,ammonia 0,API
    4,2027-01-03,Reef,ammonia,range,,0.25,1,mg/L,,ammonia 0.25-1,API
    5,2027-01-03,Reef,ammonia,above,,0.4,,mg/L,,ammonia >0.4,API
    6,2027-01-03,Reef,ammonia,exact,0.999,,,mg/L,,ammonia 0.999,API
    7,2027-01-03,Reef,ammonia,exact,2,,,mg/L,,ammonia 1.5,API
    8,2027-01-03,Reef,NO3,below,,,3,mg/L,,NO3-N <0.5 mg/L,
    9,2027-01-03,Reef,NO3,above,,2,,mg/L,,NO3 >2.5 ppm,
    10,2027-01-03,Reef,pH,range,,7,10,,,pH 7.8-9.2,
    11,2027-01-03,Reef,NO3,range,,0,5,mg/L,,NO3 0-5 ppm,
    12,2027-01-03,Reef,PO4,exact,0,,,mg/L,,PO4 0 ppb,
    """
  kits = "{kit_columns}\nAPI,ammonia,ppm,0.25,,2026-01-01\n"
  with_tool(() => {
    expect run_diary(diary, kits, options: "--decimals 0")
      == CommandResult { stdout: "{header_with_kit}{output}\n" }
  })
}

test "a reading is compared with its kit's limit before it's rounded" with scenarios {
  diary = """
    2027-01-03 Reef
      nitrate 2.5
      nitrate 0.4
      nitrate 0.399
      nitrate 12.54 [shop]
      nitrate 10.25 as N
    """
  output = """
    2,2027-01-03,Reef,NO3,exact,11.1,,,mg/L,,nitrate 2.5,Hach
    3,2027-01-03,Reef,NO3,exact,1.8,,,mg/L,,nitrate 0.4,Hach
    4,2027-01-03,Reef,NO3,below,,,1.8,mg/L,,nitrate 0.399,Hach
    5,2027-01-03,Reef,NO3,exact,12.5,,,mg/L,,nitrate 12.54 [shop],shop
    6,2027-01-03,Reef,,,,,,,bad_reading,nitrate 10.25 as N,
    """
  kits = "{kit_columns}\nHach,NO3-N,mg/L,0.4,,2027-01-01\nshop,NO3,ppm,,,\n"
  with_tool(() => {
    ran = run_diary(diary, kits, options: "--decimals 1")
    expect (ran.exit_code, ran.stdout) == (1, "{header_with_kit}{output}\n")
    expect ran.stderr.contains("input:6: expected only a unit")
  })
}

test "without --decimals, nothing is rounded" with scenarios {
  diary = """
    2027-01-03 Reef
      NO3-N 2.5 mg/L
      NO3-N 0.123456789 mg/L
    """
  output = """
    2,2027-01-03,Reef,NO3,exact,11.0675,,,mg/L,,NO3-N 2.5 mg/L
    3,2027-01-03,Reef,NO3,exact,0.546543204903,,,mg/L,,NO3-N 0.123456789 mg/L
    """
  with_tool(() => {
    expect run_diary(diary) == CommandResult { stdout: "{header}{output}\n" }
  })
}

test "--decimals takes only a whole number from 0 to 9" with scenarios {
  count = each("10", "1.5", "-1", "two", "1e0", "0x1", "99999999999999999999", "")
  with_tool(() => {
    ran = run_diary("2027-01-03 Reef\n  NO3 10 ppm\n", options: "--decimals{each(" ", "=")}{count}")
    expect (ran.exit_code, ran.stdout) == (2, "")
    expect ran.stderr.lines()[0].contains("--decimals")
  })
}

fn expect_only_rounding(diary: Str, kits: Str?, factors: Str, decimals: Decimals, plain_csv: Str) {
  plain = run_diary(diary, kits, factors)
  rounded = run_diary(diary, kits, factors, options: "--decimals {decimals}")
  expect rounded.stdout.replace("\"", "") == round_csv(plain_csv, decimals)
  expect (rounded.exit_code, rounded.stderr) == (plain.exit_code, plain.stderr)
}

test "rounding matches its model" (plan: Plan, decimals: Decimals) with scenarios {
  model = Model(plan)
  with_tool(() => expect_only_rounding(model.diary, none, model.factors, decimals, model.csv))
}

test "rounding matches its model with kits" (plan: KitPlan, decimals: Decimals) with scenarios {
  model = KitModel(plan)
  with_tool(() => expect_only_rounding(model.diary, model.kits, model.factors, decimals, model.csv))
}
