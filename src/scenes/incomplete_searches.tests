// What a search may say and propose when it couldn't read everything.
import file_details
import server/scenarios
import ../main {
  explained, headings, on_disk, outcome, outcome_without, run_all, tool, with_backups,
}
import ./samples { review_three_days, three_days }

test "a trace that couldn't read everything says so" with scenarios {
  with_backups(three_days, () => {
    on_disk(() => file_details.chmod("b/day3/mail", 0))
    expect outcome("trace K k/17 --series b")
      == (1, "K: 4 proposed for erasure; the search was incomplete")
    expect tool("report K").stdout.contains("Not searched: /here/b/day3/mail: access is denied\n")
  })
}

test "nothing is called fully removed while a snapshot can't be read" with scenarios {
  with_backups(three_days, () => {
    review_three_days()
    on_disk(() => file_details.chmod("b/day1/k", 0))
    expect outcome("erase K --series b")
      == (1, "K: 1 kept by the reviewer; 4 not confirmed gone; the search was incomplete")
  })
}

test "a file that can't be read isn't said to have lost its name" with scenarios {
  with_backups(three_days, () => {
    review_three_days()
    on_disk(() => file_details.chmod("b/day2/k/17/invoice", 0))
    expect headings(tool("erase K --series b").stdout)[2] == "3. k/17/invoice: not confirmed gone"
  })
}

const filed_scan: List<Text> = [
  "b/day1/inbox/scan.pdf mine",
  "b/day1/kunden/17/a.pdf = b/day1/inbox/scan.pdf",
  "b/day2/ablage/a.pdf = b/day1/inbox/scan.pdf",
  "b/day2/inbox/scan.pdf stranger",
]

test "a stranger's scan isn't proposed while the sign of the move can't be read" with scenarios {
  with_backups(filed_scan, () => {
    expect outcome_without("b/day2/ablage", "trace K kunden/17 --series b")
      == (1, "K: 2 proposed for erasure; 1 flagged for review; the search was incomplete")
    expect outcome("trace K --series b") == (0, "K: 3 proposed for erasure; 1 flagged for review")
  })
}

// Once the copies at `mail` and `post` are to be erased, each has a new version.
const edited_copies: List<Text> = [
  "b/day1/k signed",
  "b/day1/mail signed",
  "b/day2/k = b/day1/k",
  "b/day2/mail amended",
  "b/day1/l the order",
  "b/day1/post the order",
  "b/day1/scan the order",
  "b/day2/l = b/day1/l",
  "b/day2/post the new order",
  "b/day2/scan that of a stranger",
  "b/day2/other/same-size 7 bytes",
]

test "a search follows no new version, however late it meets a gap" with scenarios {
  (command, unread) = each(
    ("trace K", "other"),            // while listing
    ("trace K", "other/same-size"),  // while judging the version
    ("trace K", "other/later"),      // after following it
    ("erase K", "other/later"),
    ("repeat", "post"),   // in the next request
    ("erase L", "scan"),  // while looking for the moves to remember
    ("repeat", "scan"),
  )

  later: List<Text> = ["b/day3/mail last", "b/day2/other/later 4 by"]
  with_backups(edited_copies + later, () => {
    run_all(["trace K k --series b", "trace L l --series b"])
    for name in ["K", "L"] {
      run_all(["erase {name} --series b", "decide {name} erase 2"])
    }

    expect outcome_without("b/day2/{unread}", "{command} --series b").1.ends_with("incomplete")
    for name in ["K", "L"] {
      expect not tool("report {name}").stdout.contains("the version just before or after")
    }
  })
}

test "a version that an incomplete search flagged is followed by the next, and counts for good"
    with scenarios {
  with_backups(edited_copies, () => {
    run_all(["trace K k --series b", "decide K erase 2"])
    expect outcome_without("b/day2/other", "trace K --series b").0 == 1
    expect explained()[2]
      == "3. mail: flagged for review, has the name of item 2, but may be another document"
    run_all(["trace K --series b"])
    if each(false, true) {
      expect outcome_without("b/day2/other", "trace K --series b").0 == 1
    }

    expect explained()[2]
      == "3. mail: proposed for erasure, the version just before or after item 2"
  })
}
