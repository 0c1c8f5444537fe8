// Folders that earlier versions of the editor left.
import codec
import io
import sha256
import server/scenarios { read_file_bytes, write_file }
import ../main { on_a_machine }
import ./editor {
  ctrl_c, draft_notice, finish, needs, no_notice, open_editor, paint_two_colors, press,
  two_color_needs, warns,
}
import ./hall {
  copy_file, gold_wall_needs, hall_chart, hall_draft, make_chart_long, make_gold_wall,
  make_hall_with_draft, needs_with_window, two_repeats,
}

fn sum_of(name: Str) -> Text {
  codec.hex(sha256.sha256(read_file_bytes("hall/{name}") else panic("no {name}")))
}

// What sha256sum gave for the files that the last version without openings left after the keys of
// `make_hall_with_draft`.
const older_files = [
  ("design.json", "b789aebe77b244f16c1c4b06f534e45e8c5ba60be58facc46a67379a0806637e"),
  ("draft.json", "fb46db44efc067a74d30b0c3fb1e80bcb06819beea6005cd839ac9925187b560"),
  ("setting-chart.txt", "0a573b7407ebc742d2b2e180dbc268256e3b8c57c0a4eb96f699089de0d5afbf"),
]

test "a folder from before there were openings opens as it did, and its draft keeps a new one"
    with scenarios {
  on_a_machine(() => {
    make_hall_with_draft()
    make_chart_long()
    for (name, sum) in older_files { expect sum_of(name) == sum }

    first = open_editor()
    press(first, "h", "(unsaved changes)")
    expect needs(first) == two_color_needs and not warns(first)
    expect finish(first, "o5 x 14 at 1, 27\r{ctrl_c}") == 130

    second = open_editor()
    expect needs(second) == needs_with_window and not warns(second)
  })
}

// The sums in the next two tests are of the charts that the last version without "as" lines saved.
test "a wall that's no taller than its block has the chart that it always had" with scenarios {
  (keys, sum) = each(
    ("w60 x 12\r", "656527c4fe7baf88a1903653d271673861fdca2fac20c8c0783c90afccc001a0"),
    ("w60 x 7\r", "4d161827cc48bcf8049f9422d9e38e7e07ffa5291ed76c8bf1b3eb58c220af88"),
  )
  on_a_machine(() => {
    expect finish(open_editor(), "{paint_two_colors}{keys}sq") == 0
      and sum_of("setting-chart.txt") == sum
  })
}

test "an older chart isn't out of date, and is kept until a save shortens it" with scenarios {
  (keys, sum) = each(
    ("", "ee32624acd3e9dfd55cf1273618d6de6193aa4e72a9525a51b5fedba5a06cf3d"),
    ("o5 x 3 at 14, 27\r", "02009a99d139c7b005e3e200b5b60ef1e51d7bdd0577cf9d45cf9ed4d96fa40f"),
  )
  on_a_machine(() => {
    expect finish(open_editor(), "{paint_two_colors}{keys}sq") == 0
    short = io.read_text(hall_chart)
    make_chart_long()
    editor = open_editor(showing: no_notice)
    expect not warns(editor) and sum_of("setting-chart.txt") == sum

    press(editor, "s", "Saved the design")
    expect finish(editor, "q") == 0
    expect io.read_text(hall_chart) == short and short.ends_with("\n{two_repeats[1]}\n")

    write_file(hall_chart, short.trim_suffix("{two_repeats[1]}\n"))
    expect warns(open_editor(showing: no_notice))
  })
}

test "a draft that doesn't say what it was made from opens beside any design" with scenarios {
  on_a_machine(() => {
    make_hall_with_draft()
    make_gold_wall("other")
    copy_file("other/design.json", hall_draft)
    editor = open_editor()
    press(editor, "", draft_notice)
    expect needs(editor) == gold_wall_needs
  })
}
