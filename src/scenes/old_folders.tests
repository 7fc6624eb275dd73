// Folders that earlier versions wrote.
import server/scenarios { kill, send_sigterm, start, write_file }
import ./helpers {
  Loss, amendment, correction, deliver, lose_all_after, rows_despite_loss, rows_of, run,
  serve_again, with_server,
}

with scenarios

// A folder from before stops were noted, whose server rejected its redrilling.
const old_season = embed "old_season/"

// A folder from before there were amendments, with the readings of `a_slip`.
const mistyped_season = embed "mistyped_season/"

test "an old folder opens, counts by today's rules, and is covered from its next clean stop" {
  with_server(() => {
    kill()
    for (name, contents) in old_season { write_file("season/{name}", contents) }
    expect rows_of("totals") == ["S1,1,installed,2700,2500,2,0,0", "S1,2,redrilled,1900,1750,2,0,0"]

    start([])
    send_sigterm()
    lose_all_after(3, :cut)
    expect rows_despite_loss("totals", 4, 3)
      == ["S1,1,installed,2700,2500,2,0,0", "S1,2,redrilled,150,0,1,0,0"]
  })
}

test "an old folder takes a correction, which counts toward the check for a lost end" {
  with_server(() => {
    kill()
    for (name, contents) in mistyped_season { write_file("season/{name}", contents) }
    start([])
    deliver([amendment(1, correction)])
    send_sigterm()
    expect rows_of("totals") == ["S1,1,extended,2500,1300,3,0,0"]

    lose_all_after(3, each(Loss.all))
    expect rows_despite_loss("totals", 4, 3) == ["S1,1,extended,2500,-7700,3,0,0"]
    expect rows_despite_loss("amendments", 4, 3).is_empty()
    expect run("amendments").stdout.lines().size == 1
    expect rows_despite_loss(serve_again, 4, 3).is_empty()
  })
}
