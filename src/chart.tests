import ./samples { desk_of, two_readers }

test "the chart says who reads next and when to stop" {
  expect report(two_readers()) == """
    10% of submissions are strong. Losing one costs 200 h, and advancing a weak one 20 h.

    Route                        Of strong books  Of weak books
    Ana reads
    ├─ Ana likes it: Ben reads
    │  ├─ Ben likes it: ADVANCE  72%              3%
    │  └─ Ben doesn't: REJECT    18%              27%
    └─ Ana doesn't: REJECT       10%              70%
    All endings                  100%             100%

    Chance of losing a strong book  28%
    Chance of advancing a weak one  3%

    Expected hours per manuscript  7.36
      reading                      1.22
      losing strong books          5.60
      advancing weak ones          0.54

    With no reading, rejecting all costs 20.00 h and advancing all 18.00 h.

    """
}

test "when no reading pays, the chart is one decision" {
  expect report(desk_of(["Ana 9 90% 30%", "Ben 9 80% 10%"], "1/3", "10", "20")) == """
    1/3 of submissions are strong. Losing one costs 10 h, and advancing a weak one 20 h.

    Route        Of strong books  Of weak books
    REJECT       100%             100%
    All endings  100%             100%

    Chance of losing a strong book  100%
    Chance of advancing a weak one  0%

    Expected hours per manuscript  ~3.33
      reading                       0.00
      losing strong books          ~3.33
      advancing weak ones           0.00

    With no reading, rejecting all costs ~3.33 h and advancing all ~13.33 h.
    Never asked: Ana, Ben

    """
}

test "odds whose digits never end are given as fractions" {
  expect report(desk_of(["Ana 1 2/3 1/7"], "50%", "20", "20")).contains("""
    Chance of losing a strong book  1/3 (about 33.33%)
    Chance of advancing a weak one  1/7 (about 14.29%)
    """)
}
