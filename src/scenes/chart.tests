// What the saved chart says. Its wording has tests of its own, in src/chart.tests.
import server/scenarios { HostProcess, read_file }
import ../main { on_a_machine }
import ./editor { finish, needs, no_notice, open_editor, paint_two_colors, press, screen, warns }
import ./hall { chart_after, chart_total, hall_chart, needs_with_window, two_repeats }

// A wall of 60 by 36, with 1,980 Ivory, 60 Cobalt and 120 Terracotta.
fn start_painted() -> HostProcess {
  editor = open_editor()
  press(editor, paint_two_colors, "1,980")
  editor
}

test "the walk-through in README.md gives the chart that it shows" with scenarios {
  on_a_machine(() => {
    expect finish(open_editor(), "w24 x 16\r llj3 tTsq") == 0
    chart = read_file(hall_chart) else panic("there's no chart")
    expect chart.contains("""
      Color       Need  Spare  Order
      Ivory        348     35    383
      Cobalt        12      2     14
      Terracotta    24      3     27
      Total        384     40    424
      """)
    expect chart.contains("""
      Row  1: 2 times [1 Cobalt, 10 Ivory, 1 Cobalt]
      Row  2: 2 times [2 Ivory, 1 Terracotta, 6 Ivory, 1 Terracotta, 2 Ivory]
      """)
    expect chart.ends_with("\nRows 13 to 16: as rows 1 to 4\n")
    expect chart_after(open_editor(), "o2 x 4 at 3, 6\r").has("Row  4: 5 Ivory; skip 2; 17 Ivory")
  })
}

test "a saved chart has one line for each later repeat, and isn't out of date" with scenarios {
  on_a_machine(() => {
    editor = start_painted()
    lines = chart_after(editor, "")
    for (name, ordered) in [("Ivory ", " 2,178"), ("Cobalt ", " 66"), ("Terracotta ", " 132")] {
      expect lines.any(it => it.starts_with(name) and it.ends_with(ordered))
    }

    expect lines.has(`Where it says "as", set those rows again, in the same order.`)
    expect lines.last_items(2) == two_repeats
    expect finish(editor, "q") == 0
    expect not warns(open_editor(showing: no_notice))
  })
}

test "the largest wall's chart spells out one repeat" with scenarios {
  set_time_limit(120s)
  on_a_machine(() => {
    lines = chart_after(open_editor(), "w10000\rb1000\r")
    expect lines.count(it => it.starts_with("Row ")) == 1000
    expect lines.last_items(11).first_items(3)
      == ["Row  1000: 10000 Ivory", "", "Rows 1001 to 2000: as rows 1 to 1000"]
    expect lines.last() == "Rows 9001 to 10000: as rows 1 to 1000"
  })
}

test "names that only look alike are accepted, and each has its own line in the order"
    with scenarios {
  on_a_machine(() => {
    editor = open_editor()
    names = "1nKırmızı\r2nKIRMIZI\r3nSky Blue\r4nSky  Blue\r"
    lines = chart_after(editor, "{names}1 l2 l3 l4 ")
    expect lines[9..15] == [
      "Color       Need  Spare  Order",
      "Ivory      1,740    174  1,914",
      "Kırmızı       60      6     66",
      "KIRMIZI      120     12    132",
      "Sky Blue     120     12    132",
      "Sky  Blue    120     12    132",
    ]
    press(editor, "5nSKY BLUE\r", "Color 3 already has that name.")
  })
}

test "an opening is skipped in the saved chart, and is there when the design is opened again"
    with scenarios {
  on_a_machine(() => {
    first = start_painted()
    lines = chart_after(first, "o5 x 14 at 1, 27\r")
    expect lines[3] == "Opening:   rows 1 to 14, columns 27 to 31"
    expect lines.has(
      "Row  2: 2 times [1 Terracotta, 10 Ivory, 1 Terracotta], then 1 Terracotta, 1 Ivory; skip 5; 2 times [4 Ivory, 2 Terracotta, 6 Ivory], then 4 Ivory, 1 Terracotta"
    )
    expect lines.has("Row 15: 60 Ivory") and chart_total() == "Total 2,090 209 2,299"
    expect finish(first, "q") == 0

    second = open_editor(showing: no_notice)
    expect needs(second) == needs_with_window and not warns(second)
    expect chart_after(second, "o10 x 4 at 11, 30\r").has(
      "Row 11: 2 times [1 Terracotta, 10 Ivory, 1 Terracotta], then 1 Terracotta, 1 Ivory; skip 13; 8 Ivory, 2 Terracotta, 10 Ivory, 1 Terracotta"
    )
  })
}

test "what a smaller wall leaves out of an opening is saved, and comes back" with scenarios {
  on_a_machine(() => {
    first = start_painted()
    lines = chart_after(first, "o20 x 30 at 25, 50\r")
    expect needs(first) == "Ivory 1,856, Cobalt 58, Terracotta 114"
    expect screen(first).contains(" 132 tiles left out")
    expect lines.has("Opening:   rows 25 to 36, columns 50 to 60")
    expect lines.any(it => it.starts_with("Row 25:") and it.ends_with("then 1 Cobalt; skip 11"))

    expect not chart_after(first, "w40 x 36\r").any(it => it.starts_with("Opening"))
    expect chart_total() == "Total 1,440 146 1,586"
    expect finish(first, "q") == 0

    second = open_editor(showing: no_notice)
    press(second, "w72 x 48\r", " 480 tiles left out")
    expect needs(second) == "Ivory 2,716, Cobalt 88, Terracotta 172"
  })
}

test "paint from inside an opening is in the chart" with scenarios {
  on_a_machine(() => {
    lines = chart_after(start_painted(), "o12\rjj4 ")
    expect lines.has("Row  3: skip 12; 4 times [1 Gold, 10 Ivory, 1 Gold]")
  })
}

test "a wall that's all opening saves, and its chart orders nothing" with scenarios {
  on_a_machine(() => {
    lines = chart_after(start_painted(), "o60 x 36\r")
    expect lines.count(it => it.starts_with("Row ") and it.ends_with(": skip 60")) == 12
    expect lines.last_items(2) == two_repeats
    expect chart_total() == "Total 0 0 0" and not lines.any(it => it.contains("Ivory"))
  })
}

test "the largest wall, with an opening that leaves only its border" with scenarios {
  set_time_limit(120s)
  on_a_machine(() => {
    editor = open_editor()
    lines = chart_after(editor, "w10000\rb1000\ro9998 at 2, 2\r")
    expect needs(editor) == "Ivory 39,996" and screen(editor).contains("43,996")
    expect lines.has("Row     1: 10000 Ivory")
      and lines.has("Row     2: 1 Ivory; skip 9998; 1 Ivory")
  })
}
