// Command lines and settings that are refused.
import server/scenarios { Peers, run_command }
import ../fake_servers { Servers }
import ../main { expect_refusal, week, with_servers }

with scenarios, Peers = Servers {}

test "a wrong command line or setting exits with 2" {
  with_servers(() => {
    arguments = each(
      "out --from 2026-07-02 --to 2026-07-01",
      "out --from 2026-07-01 --to 9999-12-31",
      "{week} --quorum 0",
      "{week} --gap=-1m",
      "{week} --species ' '",
      "LABELS_URL=nowhere {week}",
    )
    expect run_command(arguments).exit_code == 2
  })
}

test "a timeout is at least a second, and that's checked before the settings" {
  (options, message) = each(
    ("0s", "at least"),
    ("999ms", "at least"),
    ("soon", "length of time"),
    ("", "value"),
    ("1s", "CAMERAS_URL"),
    ("1h30m --against 2025-07-01 --species stoat", "CAMERAS_URL"),
  )
  expect_refusal("out --from 2026-07-01 --to 2026-07-05 --timeout {options}", message)
}

test "a vague name can't be blank or a chosen species, and that's checked before the settings" {
  (options, message) = each(
    ("--vague ' '", "blank"),
    ("--vague", "value"),
    ("--species stoat --vague mustelid --vague 'Stoat '", "both"),
    ("--species stoat --vague mustelid --vague unknown", "CAMERAS_URL"),
  )
  expect_refusal("out --from 2026-07-01 --to 2026-07-05 {options}", message)
}

test "the earlier period has to end before --from, and that's checked before the settings" {
  (options, message) = each(
    ("2026-06-27", "earlier"),
    ("2027-07-01", "earlier"),
    ("9999-12-31", "earlier"),
    ("2025-02-29", "must be a date"),
    ("", "value"),
    ("2026-06-26", "CAMERAS_URL"),
    ("2025-07-01 --species stoat --vague mustelid", "CAMERAS_URL"),
  )
  expect_refusal("out --from 2026-07-01 --to 2026-07-05 --against {options}", message)
}

test "an occasion has from one night to all of them, and that's checked before the settings" {
  (options, message) = each(
    ("0", "at least 1"),
    ("week", "integer"),
    ("", "value"),
    ("8", "longer"),
    ("7", "CAMERAS_URL"),
    ("3 --against 2025-07-01 --species stoat", "CAMERAS_URL"),
  )
  expect_refusal("{week} --occasion {options}", message)
}
