// The exit codes for a bad option, and for a folder that's busy or may not be used. The other tests
// that run the real main are in scenes/, by subject.
import server/scenarios { main_host, run_command, send_sigterm }
import ./scenes/helpers { deliver, entry, run, send, serve_again, two_stakes, with_server }

with scenarios

test "a bad option exits with 2, and a second server on the folder with 3" {
  with_server(() => {
    expect run_command("serve --data other").exit_code == 2
    expect run("serve --listen 127.0.0.1:8091").exit_code == 3
    expect send(entry("U1", 1, 1, "S1 install 200")) == "ack unit=U1 highest=1 seq=1"
  })
}

test "a server that may not use its folder exits with 2, and a report with 1" {
  with_server(() => {
    deliver(two_stakes)
    send_sigterm()
    main_host().edit_disk(disk => {
      disk.denied = ["season", "season/readings.0", "season/readings.1", "season/readings.count"]
    })

    served = run(serve_again)
    expect (served.exit_code, run("totals").exit_code) == (2, 1)
  })
}
