// Scripts that are refused, and the ones like them that aren't.
import server/scenarios { run_command }
import ../main { Report, expect_refusal, expect_replay, refusal, with_file, with_tool }

test "a script that's wrong exits with 2" with scenarios {
  expect_refusal("card a\nsquad web web\ndrag web a top", "line 3: squad web can't see a")
}

test "a script with changes is refused whole at its first mistake" with scenarios {
  (input, message) = each(
    (
      "card a web\ncard b api\nsquad front web\nlabel b web\ndrag front b top\n"
        + "filter front web -api\ndrag front a before b\ndelete nobody\n",
      "line 7: squad front can't see b",
    ),
    (
      "card a\nsquad all\ncreate all b after a\n" + "delete b\ncreate all b top\n",
      "line 5: a deleted card was already called b",
    ),
    (
      "squad front web\ncreate front a top done\nfilter front web -done\n"
        + "create front b top\ncreate front c after b done\n",
      "line 5: squad front couldn't see c",
    ),
  )
  expect_refusal(input, message)
}

test "a late card is told of the script's first step, whatever came after it" with scenarios {
  (steps, first) =
    each(("label a web\ndrag all a top", "change"), ("spread 1\nlabel a web", "drag or spread"))
  expect_refusal(
    "card a\nsquad all\n{steps}\ncard b\n",
    "line 5: cards have to come before any {first}",
  )
}

test "a wrong restore or an unknown line is refused" with scenarios {
  (input, message) = each(
    (
      "card a\ncard b\nsquad all\ndelete a\nrestore a\ndrag all a bottom\nrestore a\n",
      "line 7: a isn't deleted",
    ),
    (
      "card a\ncard b\nsquad all\ndelete a\nrestore a\ndelete b\nrestore b top\n",
      "line 7: expected restore CARD",
    ),
    (
      "card a\nsquad all\ndelete a\nundo a\n",
      "line 4: expected card NAME, squad NAME, drag SQUAD CARD PLACE or spread COUNT, "
        + "or a change: create, delete, restore, label or filter",
    ),
  )
  expect_refusal(input, message)
}

test "a comment without a space is refused, and isn't read as labels" with scenarios {
  (input, line_number) = each(
    ("card a web\ncard b web\nsquad s #everything\n", 3),
    ("card a web\nsquad s\ncreate s #12 top web # fine\nlabel #12 -web #was web\n", 4),
  )
  expect_refusal(
    input,
    "line {line_number}: a label can't begin with #, and a comment needs a space after its #",
  )
}

test "a pasted dash or space is refused, with its code" with scenarios {
  (input, message) = each(
    (
      "card a web done\ncard b web\nsquad s web \u{2013}done\n",
      "line 3: a label can't begin with the dash U+2013, which isn't a plain -",
    ),
    (
      "card a web\u{a0}\ncard b web\nsquad s web\n",
      "line 1: this has U+00A0, which isn't a plain space",
    ),
    ("\u{feff}\u{feff}card a\n", "line 1: this has U+FEFF, which isn't a plain space"),
  )
  expect_refusal(input, message)
}

test "pasted text is fine in a comment, as is a dash in a name or inside a label" with scenarios {
  half_year = "\u{646}\u{6cc}\u{645}\u{200c}\u{633}\u{627}\u{644}"
  script = """
    \u{feff}#pasted\u{a0}from a page \u{2013} as it was
    card #12 c# q1\u{2013}q2
    card \u{2013}x c# {half_year}
    card b q1\u{2013}q2
    squad #1 c# # \u{2013}done,\u{a0}#later
    squad rest -{half_year}
    drag #1 #12 after \u{2013}x

    """
  expect_replay("--boards", script, Report {
    boards: """
      Squad #1
        n  \u{2013}x
        q  #12

      Squad rest
        q  #12
        u  b
      """,
    heading: "3 cards, 2 squads, 1 drag",
    boards_compared: 4,
    by_drags: (1, 1),
    longest_key: (1, 1),
  })
}

const empty_script = "the script is empty: it has nothing but blank lines and comments"

test "an empty script is refused, such as a failed generate leaves" with scenarios {
  notes = "\u{feff}# Exported cards\r\n\r\n  #none\r\n"
  with_file("notes.cards", notes, () => {
    expect run_command("replay --boards", input: run_command("generate --cards 0").stdout)
      == refusal(empty_script)
    expect run_command("replay notes.cards") == refusal(empty_script)
  })
}

test "among blank lines and comments, any one line is enough to pass" with scenarios {
  filler = each("", "\n", " \t\r\n\n", "#\n", "# card a\n\n  #squad s\r\n")
  (start, line) = (each("", "\u{feff}"), each("", "card a", "squad s", "spread 0"))
  with_tool(() => {
    for input in ["{start}{filler}{line}", "{start}{line} # Why\n{filler}"] {
      ended = run_command("replay", input: input)
      if line == "" {
        expect ended == refusal(empty_script)
      } else {
        expect ended.exit_code == 0 and ended.stdout.contains("Mismatches: 0\n")
      }
    }
  })
}

test "a script with no squads passes" with scenarios {
  expect_replay("", "card a\ncard b\nspread 5\n", Report {
    heading: "2 cards, 0 squads, 0 drags",
    boards_compared: 0,
    most_at_once: (0, 0),
    longest_key: (1, 1),
  })
}
