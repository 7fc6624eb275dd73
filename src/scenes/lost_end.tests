// A log that has fewer entries than it had at its last clean stop.
import random
import server/scenarios {
  kill, power_loss, read_file, remove_file, send_sigterm, start, write_file,
}
import ./helpers {
  Loss, Runs, a_summer, amendment, correction, deliver, four_readings, go_through, is_stored, july,
  larger_log_file, lengths, lose_all_after, lose_end, melt_ever, reading_ends, rows_despite_loss,
  rows_of, run, serve_again, with_server,
}

with scenarios

test "when a log has lost its end, the reports print what's left, and the server doesn't start" {
  with_server(() => {
    deliver(lengths(1, 300))
    send_sigterm()
    expect rows_of("totals") == ["S1,1,installed,3190,2990,300,0,0"]

    lose_all_after(153, each(Loss.all))
    expect rows_despite_loss("totals", 300, 153) == ["S1,1,installed,1720,1520,153,0,0"]
    for _ in 0..2 { expect rows_despite_loss(serve_again, 300, 153).is_empty() }
    expect rows_despite_loss("history S1", 300, 153).size == 153
    expect rows_despite_loss("history S2", 300, 153).is_empty()
    expect run("history S2").stdout == ""
  })
}

test "when a log has lost its end, melt prints what's left and says so" {
  with_server(() => {
    deliver(a_summer)
    send_sigterm()
    lose_all_after(3, each(Loss.all))
    expect rows_despite_loss("melt {july}", 5, 3)
      == ["S1,2026-07-01T09:00:00.000Z,2026-07-15T09:00:00.000Z,600"]
  })
}

test "of a short log, totals and melt first tell of the numbers that it lacks, and then of the loss" {
  with_server(() => {
    for number in [1, 3, 2, 4] { deliver([four_readings[number - 1]]) }
    send_sigterm()
    lose_all_after(2, :cut)
    gap = "stakelog: unit U1 lacks 2\n"
    loss = "stakelog: the log has lost its end. It had 4 readings at its last clean stop, and has 2 now\n"
    expect rows_despite_loss("totals", 4, 2) == ["S1,1,installed,1400,900,2,0,0"]
    expect rows_despite_loss("melt {july}", 4, 2)
      == ["S1,2026-07-01T09:00:00.000Z,2026-07-20T09:00:00.000Z,900"]
    for (command, stderr) in [
      ("totals", gap + loss),
      ("melt {july}", gap + loss),
      ("history", loss),
      ("amendments", loss),
    ] {
      printed = run(command)
      expect printed.exit_code == 4 and printed.stderr == stderr
    }
  })
}

test "the amendments that are left are printed and counted, even from a copied log" {
  with_server(() => {
    deliver([amendment(1, correction)])
    deliver(lengths(1, 300))
    if each(true, false) {
      power_loss()
      start([])
    }

    send_sigterm()
    lose_all_after(3, :cut)  // The amendment's line mentions U1 too.
    expect rows_despite_loss("amendments", 301, 3)
      == ["S1,2026-07-01T00:00:00.000Z,B,1,correct,U1,2,extend,1000,1900,in-force"]
    expect rows_despite_loss("totals", 301, 3) == ["S1,1,extended,1900,700,2,0,0"]
  })
}

test "a loss is still noticed after a later start and kill" {
  with_server(() => {
    deliver(lengths(1, 300))
    send_sigterm()
    start([])
    deliver(lengths(301, 310))
    kill()
    expect rows_of("totals") == ["S1,1,installed,3290,3090,310,0,0"]
    if each(true, false) {
      start([])
      expect is_stored("U1", 310)
    } else {
      lose_all_after(299, :cut)
      expect rows_despite_loss("totals", 300, 299) == ["S1,1,installed,3180,2980,299,0,0"]
    }
  })
}

test "wherever a log loses a reading that it had at its last clean stop, each command says so" (
  runs: Runs,
  loss: Loss,
  seed: u64,
) {
  with_server(() => {
    had = go_through(runs)
    whole = rows_of("history")
    ends = reading_ends(larger_log_file().1)
    var rng = random.new(seed)
    kept = rng.below(ends[had - 1])
    has = ends.count(end => end <= kept)
    lose_end(loss, kept)

    expect rows_despite_loss(serve_again, had, has).is_empty()
    expect rows_despite_loss("totals", had, has).size == min(has, 1)
    expect rows_despite_loss(melt_ever, had, has).size == if has < 2 { 0 } else { 1 }
    expect rows_despite_loss("history", had, has) == whole[..has]
    expect rows_despite_loss("history S1", had, has) == whole[..has]
    expect rows_despite_loss("history S2", had, has).is_empty()
  })
}

test "what's left is printed even if a power cut had made the server copy its log" {
  with_server(() => {
    deliver(lengths(1, 300))
    power_loss()
    start([])
    send_sigterm()
    whole = rows_of("history")
    expect larger_log_file().0 == "season/readings.1"

    lose_all_after(299, each(Loss.all))
    expect rows_despite_loss("history", 300, 299) == whole[..299]
    expect rows_despite_loss(serve_again, 300, 299).is_empty()
  })
}

test "a log that's cut or zeroed from its first byte has no readings left" {
  with_server(() => {
    deliver(lengths(1, 3))
    send_sigterm()
    lose_end(each(Loss.all), 0)
    for command in ["totals", serve_again] { expect rows_despite_loss(command, 3, 0).is_empty() }
  })
}

test "the server leaves a short log as it is, even if it lacks a file" {
  with_server(() => {
    deliver(lengths(1, 3))
    send_sigterm()
    lose_all_after(2, :cut)
    (missing, has) = each(("1", 2), ("0", 0), ("0 1", 0))
    for suffix in missing.words() { remove_file("season/readings.{suffix}") }
    expect rows_despite_loss(serve_again, 3, has).is_empty()
  })
}

test "the server still starts on a whole log that lacks its spare file" {
  with_server(() => {
    deliver(lengths(1, 3))
    send_sigterm()
    remove_file("season/readings.1")
    start([])
    expect is_stored("U1", 3)
  })
}

test "a note that's cut or zeroed doesn't pass for a smaller count, or for no note" {
  with_server(() => {
    deliver(lengths(1, 12))
    send_sigterm()
    lose_all_after(5, :cut)
    note = each("", "1", "12", "1\0\0", "\0\0\0")
    write_file("season/readings.count", note)
    for command in ["totals", "history", serve_again] {
      printed = run(command)
      expect printed.exit_code == 4 and printed.stderr.contains("readings.count is damaged")
      expect printed.stdout.contains("S1,") == (command != serve_again)
    }

    expect read_file("season/readings.count") == note
  })
}

test "removing a damaged note turns the check off until the next clean stop" {
  with_server(() => {
    deliver(four_readings)
    send_sigterm()
    write_file("season/readings.count", "four\n")
    printed = run("totals")
    expect printed.exit_code == 4 and printed.stderr.contains("readings.count is damaged")
    expect printed.stdout.lines()[1..] == ["S1,1,installed,1650,1150,4,0,0"]

    remove_file("season/readings.count")
    expect rows_of("totals") == ["S1,1,installed,1650,1150,4,0,0"]
    start([])
    send_sigterm()
    expect read_file("season/readings.count") == "4\n"
  })
}
