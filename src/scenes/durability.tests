// No acknowledged reading is lost, through crashes, disk faults and short memory.
import runtime
import server/scenarios {
  checkpoint, kill, power_loss, set_disk_fault, start, udp_connect_to, wait,
}
import ./helpers { deliver, entry, is_stored, rows_of, send, status, with_server }

with scenarios

test "a power cut loses no reading that was acknowledged" {
  with_server(() => {
    expect send(entry("U1", 4, 1, "S1 install 200")) == "ack unit=U1 highest=4 seq=4"
    power_loss()
    start([])
    expect is_stored("U1", 4)
    expect send(entry("U1", 2, 1, "S2 install 200")) == "ack unit=U1 highest=4 seq=2"
  })
}

test "a reading that the disk refuses isn't acknowledged or counted, and can be sent again" {
  with_server(() => {
    expect send(entry("U1", 1, 1, "S1 install 200")) == "ack unit=U1 highest=1 seq=1"
    set_disk_fault(:full)
    expect send(entry("U1", 2, 2, "S1 measure 260")) == "retry unit=U1 highest=1 seq=2"
    expect send(entry("U2", 1, 2, "S1 measure 260")) == "retry unit=U2 highest=none seq=1"
    expect send(entry("U1", 1, 1, "S1 install 200")) == "ack unit=U1 highest=1 seq=1"
    set_disk_fault(:ok)
    expect send(entry("U1", 2, 2, "S1 measure 260")) == "ack unit=U1 highest=2 seq=2"
  })
}

test "with a small log, the server starts on a full disk, and takes new readings once there's room" {
  with_server(() => {
    expect send(entry("U1", 1, 1, "S1 install 200")) == "ack unit=U1 highest=1 seq=1"
    kill()
    set_disk_fault(:full)
    start([])
    expect send(entry("U1", 1, 1, "S1 install 200")) == "ack unit=U1 highest=1 seq=1"
    expect send(entry("U1", 2, 2, "S1 measure 260")) == "retry unit=U1 highest=1 seq=2"
    set_disk_fault(:ok)
    expect send(entry("U1", 2, 2, "S1 measure 260")) == "ack unit=U1 highest=2 seq=2"
  })
}

test "after a power cut, nothing is acknowledged until the disk has room for a copy of the log" {
  with_server(() => {
    for number in 1..=200 { deliver([entry("U1", number, 1, "S{number} install 200")]) }
    power_loss()
    set_disk_fault(:full)
    start([])
    expect send(entry("U1", 1, 1, "S1 install 200")) == "error storage"
    expect send(entry("U1", 201, 2, "S1 measure 260")) == "error storage"
    expect status("S1")
      == "state=installed life=1 exposed=200 ablation=0 accepted=1 rejected=0 postdated=0"
    expect rows_of("totals").size == 200

    set_disk_fault(:ok)
    wait(40s)
    expect send(entry("U1", 1, 1, "S1 install 200")) == "ack unit=U1 highest=200 seq=1"
    expect send(entry("U1", 201, 2, "S1 measure 260")) == "ack unit=U1 highest=201 seq=201"
  })
}

test "after a failed sync, nothing is acknowledged until the log has been repaired" {
  with_server(() => {
    expect send(entry("U1", 1, 1, "S1 install 200")) == "ack unit=U1 highest=1 seq=1"
    set_disk_fault(:error)
    expect send(entry("U1", 2, 2, "S1 measure 260")) == "retry unit=U1 highest=1 seq=2"
    expect send(entry("U1", 1, 1, "S1 install 200")) == "error storage"
    expect send(entry("U1", 3, 3, "S1 measure 30.5")) == "error storage"
    set_disk_fault(:ok)
    wait(2s)
    expect send(entry("U1", 1, 1, "S1 install 200")) == "ack unit=U1 highest=1 seq=1"
    expect send(entry("U1", 2, 2, "S1 measure 260")) == "ack unit=U1 highest=2 seq=2"
  })
}

test "while memory is short, a new reading gets retry and isn't stored, and the rest is answered" {
  with_server(() => {
    expect send(entry("U1", 1, 1, "S1 install 200")) == "ack unit=U1 highest=1 seq=1"
    since = checkpoint()
    runtime.simulate_memory_shortage(true)
    expect send(entry("U1", 2, 2, "S1 measure 260")) == "retry unit=U1 highest=1 seq=2"
    expect send(entry("U2", 1, 2, "S1 measure 260")) == "retry unit=U2 highest=none seq=1"
    expect since.was_logged("memory is short")
    expect send(entry("U1", 1, 1, "S1 install 200")) == "ack unit=U1 highest=1 seq=1"
    expect send(entry("U1", 1, 1, "S1 lost")) == "conflict unit=U1 highest=1 seq=1"
    expect status("S1")
      == "state=installed life=1 exposed=200 ablation=0 accepted=1 rejected=0 postdated=0"
    expect rows_of("totals") == ["S1,1,installed,200,0,1,0,0"]

    runtime.simulate_memory_shortage(false)
    expect send(entry("U1", 2, 2, "S1 measure 260")) == "ack unit=U1 highest=2 seq=2"
  })
}

test "whatever crashes and disk faults there are, an acknowledged reading is never lost" {
  with_server(() => {
    udp_connect_to("unlucky", 8090)  // Its late replies mustn't be taken for those of later steps.
    replies = simulate(
      () => [1, 2, 2, 1, 3, 3].map(n => send(entry("U1", n, n, "S{n} install 200"), "unlucky"))
    )

    // One more write would build on any bytes that a failed sync left behind.
    wait(40s)
    expect send(entry("U2", 1, 1, "S9 install 200")) == "ack unit=U2 highest=1 seq=1"
    power_loss()
    start([])
    expect is_stored("U2", 1)
    for number in 1..=3 {
      if replies.any(
        reply => reply.contains("highest={number}")
          or (reply.starts_with("ack") and reply.ends_with("seq={number}"))
      ) {
        expect is_stored("U1", number)
      }
    }
  })
}

// A kill between the write and the sync leaves a reading that's replayed, yet isn't safe.
test "a copy that's acknowledged after any crash outlasts a power cut, with no write in between" {
  with_server(() => {
    udp_connect_to("unlucky", 8090)
    simulate(() => { _ = send(entry("U1", 1, 1, "S1 install 200"), "unlucky") })
    wait(40s)
    expect send(entry("U1", 1, 1, "S1 install 200")) == "ack unit=U1 highest=1 seq=1"
    power_loss()
    start([])
    expect is_stored("U1", 1)
  })
}
