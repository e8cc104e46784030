// Which tables of factors the command accepts, and how it converts by them.
import server/scenarios { CommandResult }
import ../main { with_tool }
import ./helpers {
  expect_reports, factor_columns, header, header_with_kit, is_refusal, kit_columns, run_diary,
  table_of,
}

test "nitrogen isn't turned into the ion by a factor that nothing checks" with scenarios {
  (rows, reading, line) = each(
    ("NO3,ppm,1,NO3,mg/L\nNO3-N,,1,NO3,mg/L", "NO3-N 10", 3),
    ("NO3-N,mg/dm3,1,NO3,mg/L", "NO3-N 10 mg/dm3", 2),
    ("NO3-N,ppm,1,NO3,", "NO3-N 10 ppm", 2),
    ("NO3-N,ppm,1,NO3,mg/dm3\nNO3-N,mg/L,1,NO3,mg/dm3", "NO3-N 10 ppm", 2),
  )
  with_tool(() => {
    ran = run_diary("2027-01-03 Reef\n  {reading}\n", factors: table_of(rows))
    expect is_refusal(ran, "f.csv:{line}: ")
  })
}

test "a row in unknown units may come before its companion" with scenarios {
  rows = "NO3-N,,4.427,NO3,mg/L\nNO3,gpg,17.1,NO3,mg/L\nNO3,,1,NO3,mg/L\ntemp,F,1,temp,°F"
  diary = "2027-01-03 Reef\n  NO3-N 10\n  NO3-N <0.5\n  NO3 1-2 gpg\n  temp 78F\n"
  output = """
    2,2027-01-03,Reef,NO3,exact,44.27,,,mg/L,,NO3-N 10
    3,2027-01-03,Reef,NO3,below,,,2.2135,mg/L,,NO3-N <0.5
    4,2027-01-03,Reef,NO3,range,,17.1,34.2,mg/L,,NO3 1-2 gpg
    5,2027-01-03,Reef,temp,exact,78,,,°F,,temp 78F
    """
  with_tool(() => {
    expect run_diary(diary, factors: table_of(rows))
      == CommandResult { stdout: "{header}{output}\n" }
  })
}

test "µeq/L and nM count moles" with scenarios {
  output = """
    2,2027-01-03,Reef,NO3,exact,10,,,µeq/L,,NO3-N 10 µeq/L
    3,2027-01-03,Reef,NO3,exact,142.78,,,µeq/L,,NO3-N 2 ppm
    """
  with_tool(() => {
    rows = "NO3-N,µeq/L,1,NO3,µeq/L\nNO3-N,ppm,71.39,NO3,µeq/L"
    expect run_diary("2027-01-03 Reef\n  NO3-N 10 µeq/L\n  NO3-N 2 ppm\n", factors: table_of(rows))
      == CommandResult { stdout: "{header}{output}\n" }
    expect run_diary("2027-01-03 Reef\n  NO3-N 10 nM\n", factors: table_of("NO3-N,nM,1,NO3,nM"))
      == CommandResult { stdout: "{header}2,2027-01-03,Reef,NO3,exact,10,,,nM,,NO3-N 10 nM\n" }
  })
}

test "weights and moles may come out as nitrogen" with scenarios {
  rows = """
    NO3,ppm,0.2259,NO3-N,mg/L
    NO3-N,ppb,0.001,NO3-N,mg/L
    NO3,mmol/L,14.007,NO3-N,mg/L
    NO3-N,mM,14.007,NO3-N,mg/L
    NO3,uM,0.014007,NO3-N,mg/L
    NO3,meq/L,14.007,NO3-N,mg/L
    """
  diary = """
    2027-01-03 Reef
      NO3 20-40 ppm
      NO3-N <50 ppb
      NO3 2 mmol/L
      NO3-N 2 mM
      NO3 >100 uM
      NO3 0.5 meq/L
    """
  output = """
    2,2027-01-03,Reef,NO3-N,range,,4.518,9.036,mg/L,,NO3 20-40 ppm
    3,2027-01-03,Reef,NO3-N,below,,,0.05,mg/L,,NO3-N <50 ppb
    4,2027-01-03,Reef,NO3-N,exact,28.014,,,mg/L,,NO3 2 mmol/L
    5,2027-01-03,Reef,NO3-N,exact,28.014,,,mg/L,,NO3-N 2 mM
    6,2027-01-03,Reef,NO3-N,above,,1.4007,,mg/L,,NO3 >100 uM
    7,2027-01-03,Reef,NO3-N,exact,7.0035,,,mg/L,,NO3 0.5 meq/L
    """
  with_tool(() => {
    expect run_diary(diary, factors: table_of(rows))
      == CommandResult { stdout: "{header}{output}\n" }
  })
}

test "nitrogen in Nmg/L isn't converted as the ion" with scenarios {
  factors = """
    label,unit,multiply_by,to_label,to_unit
    NO3,ppm,1,NO3,mg/L
    NO3-N,Nmg/L,4.427,NO3,mg/L
    """
  diary = """
    2027-01-03 Reef
      NO3 10 Nmg/L
      nitrate 10 Nmg/L
    2025-12-31 Reef
      NO3-N 10 Nmg/L
      NO3 10 ng/L
    """
  output = """
    2,2027-01-03,Reef,,,,,,,unclear_basis,NO3 10 Nmg/L,
    3,2027-01-03,Reef,,,,,,,unclear_basis,nitrate 10 Nmg/L,
    5,2025-12-31,Reef,NO3,exact,44.27,,,mg/L,,NO3-N 10 Nmg/L,
    6,2025-12-31,Reef,,,,,,,no_factor,NO3 10 ng/L,
    """
  kits = "{kit_columns}\nAPI,NO3,ppm,5,,2026-01-01\n"
  with_tool(() => {
    ran = run_diary(diary, kits, factors)
    expect (ran.exit_code, ran.stdout) == (1, "{header_with_kit}{output}\n")
    expect_reports(ran, ["2: unclear", "3: unclear", "6: the table has no factor"])
    expect is_refusal(run_diary(diary, kits, "{factors}\nNO3,nmg/l,1,NO3,mg/L"), "f.csv:4: ")
  })
}

test "a wrong factor isn't let through by the signs around a unit's basis" with scenarios {
  (rows, reading) = each(
    ("NO3,mg/L,1,NO3,mg/L\nNO3,mgNO₃⁻/L,4.427,NO3,mg/L", "NO3 10 mgNO₃⁻/L"),
    ("NO3-N,mgL-1,1,NO3-N,mg/L\nNO3-N,mgNL-1,4.427,NO3-N,mg/L", "NO3-N 10 mgNL-1"),
  )
  with_tool(() => {
    ran = run_diary("2027-01-03 Reef\n  {reading}\n", factors: table_of(rows))
    expect is_refusal(ran, "f.csv:3: ")
  })
}

test "a sound factor isn't refused for the signs around a unit's basis" with scenarios {
  rows = """
    NO3,mgL-1,1,NO3,mg/L
    NO3-N,mgNL-1,4.427,NO3,mg/L
    NO3-N,mg[N]/L,4.427,NO3,mg/L
    NO3-N,mg–N/L,4.427,NO3,mg/L
    NO3-N,mgNO₃⁻-N/L,4.427,NO3,mg/L
    NO3-N,mg/L-as-N,4.427,NO3,mg/L
    NO3,mg/L[NO3],1,NO3,mg/L
    """
  diary = """
    2027-01-03 Reef
      NO3-N 10 mgNL-1
      NO3-N 10 mg[N]/L
      NO3-N <0.5 mg–N/L
      NO3-N 1-2 mgNO₃⁻-N/L
      NO3-N 10 mg/L-as-N
      NO3 10 mg/L[NO3]
    """
  output = """
    2,2027-01-03,Reef,NO3,exact,44.27,,,mg/L,,NO3-N 10 mgNL-1
    3,2027-01-03,Reef,NO3,exact,44.27,,,mg/L,,NO3-N 10 mg[N]/L
    4,2027-01-03,Reef,NO3,below,,,2.2135,mg/L,,NO3-N <0.5 mg–N/L
    5,2027-01-03,Reef,NO3,range,,4.427,8.854,mg/L,,NO3-N 1-2 mgNO₃⁻-N/L
    6,2027-01-03,Reef,NO3,exact,44.27,,,mg/L,,NO3-N 10 mg/L-as-N
    7,2027-01-03,Reef,NO3,exact,10,,,mg/L,,NO3 10 mg/L[NO3]
    """
  with_tool(() => {
    expect run_diary(diary, factors: table_of(rows))
      == CommandResult { stdout: "{header}{output}\n" }
  })
}

test "a basis is found before, inside and after its unit" with scenarios {
  rows = """
    NO3-N,N(mg/L),4.427,NO3,mg/L
    NO3-N,(mg-N/L),4.427,NO3,mg/L
    NO3-N,Nug/L,0.004427,NO3,mg/L
    NO3-N,mgN/L-as-N,4.427,NO3,mg/L
    NO3-N,N(gpg),75.78,NO3,mg/L
    NO3,gpg,17.118,NO3,mg/L
    NO3-N,ng-N/L,0.000004427,NO3,mg/L
    NO3,ng/L,0.000001,NO3,mg/L
    """
  diary = """
    2027-01-03 Reef
      NO3-N 10 N(mg/L)
      NO3-N <2 (mg-N/L)
      NO3-N 500 Nug/L
      NO3-N 1-2 mgN/L-as-N
      NO3-N 2 N(gpg)
      NO3-N 1000 ng-N/L
      NO3 1000 ng/L
      NO3 500 Nug/L
    """
  output = """
    2,2027-01-03,Reef,NO3,exact,44.27,,,mg/L,,NO3-N 10 N(mg/L)
    3,2027-01-03,Reef,NO3,below,,,8.854,mg/L,,NO3-N <2 (mg-N/L)
    4,2027-01-03,Reef,NO3,exact,2.2135,,,mg/L,,NO3-N 500 Nug/L
    5,2027-01-03,Reef,NO3,range,,4.427,8.854,mg/L,,NO3-N 1-2 mgN/L-as-N
    6,2027-01-03,Reef,NO3,exact,151.56,,,mg/L,,NO3-N 2 N(gpg)
    7,2027-01-03,Reef,NO3,exact,0.004427,,,mg/L,,NO3-N 1000 ng-N/L
    8,2027-01-03,Reef,NO3,exact,0.001,,,mg/L,,NO3 1000 ng/L
    9,2027-01-03,Reef,,,,,,,unclear_basis,NO3 500 Nug/L
    """
  with_tool(() => {
    ran = run_diary(diary, factors: table_of(rows))
    expect (ran.exit_code, ran.stdout) == (1, "{header}{output}\n")
    expect_reports(ran, ["9: unclear"])
  })
}

test "brackets around a whole unknown unit stay, so its companion needs them too" with scenarios {
  rows = "NO3-N,(gr-N/gal),75.78,NO3,mg/L\nNO3,gr/gal,17.118,NO3,mg/L"
  with_tool(() => {
    ran = run_diary("2027-01-03 Reef\n  NO3-N 1 (gr-N/gal)\n", factors: table_of(rows))
    expect is_refusal(ran, "f.csv:2: ")
    expect ran.stderr.contains("add the row NO3,(gr/gal),FACTOR,NO3,mg/L")
  })
}

test "Fahrenheit isn't converted to Celsius by a factor" with scenarios {
  with_tool(() => {
    rows = "temp,°C,1,temp,°C\ntemp,°F,0.5556,temp,°C"
    ran = run_diary("2027-01-03 Reef\n  temp 78 °F\n", factors: table_of(rows))
    expect is_refusal(ran, "f.csv:3: ")
  })
}

test "ditto marks don't hide a factor" with scenarios {
  lines = ["{factor_columns},note", `pH,,1,pH,,"`, `KH,dKH,1,KH,dKH,"`]
  with_tool(() => {
    ran = run_diary("2027-01-03 Reef\n  KH 4 dKH\n", factors: lines.join("\n"))
    expect is_refusal(ran, "f.csv:2: a cell runs over more than one line")
  })
}
