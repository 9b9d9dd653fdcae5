// The whole report for each kind of finding, and for code that has none.
import server/scenarios { CommandResult, run_command }
import ../testing/command { with_code, with_files }

test "a collision is drawn and reported, and the exit code is 1" with scenarios {
  with_code(`func f(a, b uint8) uint8 { return a&0xF8 | b>>3 }`, () => {
    expect run_command("a.go") == CommandResult {
      exit_code: 1,
      stdout: """
        == f (a.go:2)

        result (uint8, line 2)
          7   6   5   4   3   2   1   0
        ┌───────────┬───────┬───────────┐
        │  a[7:5]   │  !!   │  b[5:3]   │
        └───────────┴───────┴───────────┘
           7:5  a[7:5]
           4:3  unknown, collision: a[4:3] with b[7:6]
           2:0  b[5:3]

        a.go:2:42: collision: a[4:3] and b[7:6] are combined in bits 4:3
            a&0xF8 | b>>3

        """,
    }
  })
}

test "a field whose top bit is shifted out is cut off" with scenarios {
  code = """
    package bench

    //bits:width channel=4 reading=13
    func Pack(channel, reading uint16) uint16 \{
    \treturn channel<<13 | reading
    }
    """
  with_files([("bench.go", code)], () => {
    expect run_command("bench.go") == CommandResult {
      exit_code: 1,
      stdout: """
        == Pack (bench.go:4)

        result (uint16, line 5)
         15  14  13  12  11  10   9   8   7   6   5   4   3   2   1   0
        ┌───────────┬───────────────────────────────────────────────────┐
        │  channel  │                   reading[12:0]                   │
        └───────────┴───────────────────────────────────────────────────┘
         15:13  channel[2:0]
          12:0  reading[12:0]

        bench.go:5:16: cut off: no word gets channel[3]
            channel<<13

        """,
    }
  })
}

test "a sign that spreads over a field is drawn and reported" with scenarios {
  code = """
    package bench

    func Trim(probe uint8, offset int8) uint16 \{
    \treturn uint16(probe&3)<<8 | uint16(offset)
    }
    """
  with_files([("bench.go", code)], () => {
    expect run_command("bench.go") == CommandResult {
      exit_code: 1,
      stdout: """
        == Trim (bench.go:3)

        result (uint16, line 4)
         15  14  13  12  11  10   9   8   7   6   5   4   3   2   1   0
        ┌───────────────────────┬───────┬───────────────────────────────┐
        │  copies of offset[7]  │  !!   │          offset[7:0]          │
        └───────────────────────┴───────┴───────────────────────────────┘
         15:10  copies of offset[7]
           9:8  unknown, collision: probe[1:0] with copies of offset[7]
           7:0  offset[7:0]

        bench.go:4:28: collision: probe[1:0] and copies of offset[7] are combined in bits 9:8
            uint16(probe&3)<<8 | uint16(offset)

        bench.go:4:28: sign spreads: the sign bit offset[7] is copied into bits 15:8
            uint16(probe&3)<<8 | uint16(offset)

        """,
    }
  })
}

test "a mask that erases everything is reported, and so is a comparison that can't go both ways"
    with scenarios {
  code = """
    package bench

    func Mode(status uint8) uint8 \{
    \treturn status >> 4 & 0x70
    }

    func Idle(status uint8) bool \{
    \treturn status&0x70 == 3
    }

    func Busy(status uint8) bool \{
    \treturn status&0x70 != 3
    }
    """
  with_files([("bench.go", code)], () => {
    expect run_command("bench.go") == CommandResult {
      exit_code: 1,
      stdout: """
        == Mode (bench.go:3)

        result (uint8, line 4): always 0

        bench.go:4:21: mask erases everything: the left side has only status[7:4] in bits 3:0, and the right is 0x70
            status >> 4 & 0x70

        == Idle (bench.go:7)

        result (bool, line 8): always 0

        bench.go:8:21: comparison never succeeds: the left side has only status[6:4] in bits 6:4, and the right is 3
            status&0x70 == 3

        == Busy (bench.go:11)

        result (bool, line 12): always 1

        bench.go:12:21: comparison never fails: the left side has only status[6:4] in bits 6:4, and the right is 3
            status&0x70 != 3

        """,
    }
  })
}

test "a loop that reverses a reading is drawn bit by bit" with scenarios {
  code = """
    package bench

    func Reverse(nibble uint8) uint8 \{
    \tvar w uint8
    \tfor i := 0; i < 4; i++ \{
    \t\tw |= nibble >> i & 1 << (7 - i)
    \t}
    \treturn w
    }
    """
  with_files([("bench.go", code)], () => {
    expect run_command("bench.go") == CommandResult {
      stdout: """
        == Reverse (bench.go:3)

        result (uint8, line 8)
          7   6   5   4   3   2   1   0
        ┌───┬───┬───┬───┬───────────────┐
        │ni…│ni…│ni…│ni…│ 0   0   0   0 │
        └───┴───┴───┴───┴───────────────┘
             7  nibble[0]
             6  nibble[1]
             5  nibble[2]
             4  nibble[3]
           3:0  always 0

        """,
    }
  })
}
