// Tests of students who move from one terminal to another.
import tasks
import server/scenarios { kill, power_loss, start, wait }
import ./scenes {
  Act, admin, enroll, is_wrong_token, open_hall, Posted, Seat, signed_in_at, with_server,
}

with scenarios

test "a student keeps their version at another terminal, even after a crash" {
  with_server(() => {
    hall = open_hall()
    seats = ["a", "b", "c", "d", "e"].map(id => hall.seat(id))
    kill()
    start([])
    again = seats[1].move_to(enroll("desk-2", "terminal"))
    expect again.paper.json_at("questions") == seats[1].paper.json_at("questions")
  })
}

test "a student who moves to another terminal keeps their answers" {
  with_server(() => {
    asha = open_hall().seat("asha")
    _ = asha.upload([:answer(1, 1, 1)])
    moved = asha.move_to(enroll("desk-2", "terminal"))
    expect moved.paper.status() == 200
    _ = moved.upload([:answer(2, 2, 2)])
    expect asha.hall.ranks() == ["1 asha 8.00 100.0000000"]
  })
}

test "a terminal can't take a student over unless they sign in there" {
  with_server(() => {
    hall = open_hall()
    (asha, spare) = (hall.seat("asha"), enroll("desk-2", "terminal"))
    _ = asha.upload([:answer(1, 1, 1), :answer(2, 2, 2), :answer(3, 3, 3)])
    expect is_wrong_token(spare.put(asha.path, ""))
    for other in [enroll("bala", "student"), hall.teacher, admin(), spare] {
      expect is_wrong_token(signed_in_at(spare, other).put(asha.path, ""))
    }

    wipe = asha.at(spare).upload([:clear(4, 1), :clear(5, 2), :clear(6, 3)])
    expect wipe.status() == 403 and wipe.text_at("error") == "other_terminal"
    expect hall.ranks() == ["1 asha 12.00 100.0000000"]

    wait(5s)
    moved = asha.move_to(spare)
    expect moved.paper.int_at("version") == asha.paper.int_at("version")
    expect moved.upload([:clear(7, 1)]).status() == 200
    expect hall.ranks() == ["1 asha 8.00 100.0000000"]
    expect asha.upload([:view(4, 2), :view(8, 2)]).body == `{"added":1,"late":0,"after_move":1}`
  })
}

// Asha's seats at desk-1 and then desk-2.
fn after_a_move() -> (Seat, Seat) {
  first = open_hall().seat("asha")
  wait(1s)
  (first, first.move_to(enroll("desk-2", "terminal")))
}

// Only the first of these is from before the move.
fn from_the_old_desk(first: Seat, moved_at: Moment) -> List<Posted> {
  [
    first.event_at(moved_at - 1ms, :answer(1, 2, 2)),
    first.event_at(moved_at, :answer(2, 3, 3)),
    first.event_at(moved_at + 2ms, :answer(3, 1, 2)),
    first.event_at(first.hall.starts_at + 1h, :clear(4, 2)),
  ]
}

test "a terminal that a student has left adds only what they did before they moved" {
  (old_desk_is_first, restarts) = (each(false, true), each(false, true))
  with_server(() => {
    (first, second) = after_a_move()
    moved_at = second.seated_at()
    if restarts {
      power_loss()
      start([])
    }

    uploads: List<(Seat, List<Posted>)> = [
      (second, [second.event_at(moved_at + 1ms, :answer(1, 1, 1))]),
      (first, from_the_old_desk(first, moved_at)),
    ]
    var receipts = List.filled(2, Text(""))
    for index in if old_desk_is_first { [1, 0] } else { [0, 1] } {
      receipts[index] = uploads[index].0.send(uploads[index].1).body
    }

    expect first.ranked("score") == "8.00"
    expect first.ranked("mistimed") == "0" and first.ranked("terminals") == "2"
    expect receipts
      == [`{"added":1,"late":0,"after_move":0}`, `{"added":1,"late":0,"after_move":3}`]
  })
}

test "an impossible event is refused even if it's from after the move" {
  with_server(() => {
    (first, second) = after_a_move()
    impossible = Posted { at: "{second.seated_at() + 1s}", question: 1, option: 5 }
    reply = first.send(from_the_old_desk(first, second.seated_at()) + [impossible])
    expect reply.status() == 400 and reply.text_at("field") == "events[4]"
    expect first.ranked("score") == "0.00"
  })
}

fn is_left_out(seat: Seat, at: Moment, act: Act) -> Bool {
  receipt = seat.upload_at(at, act)
  expect receipt.int_at("added") + receipt.int_at("after_move") == 1
  receipt.int_at("after_move") == 1
}

test "a terminal stays cut off from the first move, until the student returns to it" {
  with_server(() => {
    (first, second) = after_a_move()
    (bala, moved_at) = (first.hall.seat("bala"), second.seated_at())
    _ = second.upload_at(moved_at + 1ms, :answer(1, 1, 1))
    _ = first.send(from_the_old_desk(first, moved_at))

    wait(1s)
    expect first.move_to(second.hall.desk).paper.status() == 200
    wait(1s)
    desk_3 = enroll("desk-3", "terminal")
    expect signed_in_at(desk_3, bala.student).put(first.path, "").status() == 403
    wait(1s)
    third = first.move_to(desk_3)
    expect is_left_out(first, moved_at, :view(5, 1))
    expect not is_left_out(second, third.seated_at() - 1ms, :view(6, 1))
    expect is_left_out(second, third.seated_at(), :view(7, 1))
    expect not is_left_out(bala, third.seated_at(), :view(1, 1))

    wait(1s)
    returned_at = first.move_to(first.hall.desk).seated_at()
    expect not is_left_out(first, returned_at + 1ms, :answer(8, 3, 3))
    expect is_left_out(third, returned_at + 2ms, :clear(9, 3))
    expect first.ranked("score") == "12.00" and first.ranked("terminals") == "3"
    expect not is_left_out(bala, returned_at, :view(2, 1)) and bala.ranked("terminals") == "1"
  })
}

test "a cut-off leaves stored events alone, and a return lets in those that it left out" {
  with_server(() => {
    asha = open_hall().seat("asha")
    ahead = asha.event(:answer(600, 1, 1))
    expect asha.send([ahead]).int_at("added") == 1
    moved_at = asha.move_to(enroll("desk-2", "terminal")).seated_at()
    expect asha.send([ahead, ahead]).body == `{"added":0,"late":0,"after_move":2}`
    expect asha.ranked("score") == "4.00"

    wrong = asha.event_at(moved_at, :answer(2, 2, 1))
    expect asha.send([wrong]).body == `{"added":0,"late":0,"after_move":1}`
    expect asha.move_to(asha.hall.desk).send([wrong]).body == `{"added":1,"late":0,"after_move":0}`
    expect asha.ranked("score") == "3.00" and asha.ranked("terminals") == "2"
  })
}

test "of terminals that seat one student at once, just one isn't cut off" {
  with_server(() => {
    first = open_hall().seat("asha")
    desks = [first.hall.desk, enroll("desk-2", "terminal"), enroll("desk-3", "terminal")]
    seats = simulate(only: [], () => tasks.map(desks, desk => first.move_to(desk)))
    later = first.hall.starts_at + 30m
    live = seats.filter(seat => not is_left_out(seat, later, :view(1, 1)))
    expect live.size == 1 and seats.all(seat => seat.seated_at() <= live[0].seated_at())
  })
}

test "two terminals that seat one student at once get the same version" {
  with_server(() => {
    (hall, asha) = (open_hall(), enroll("asha", "student"))
    desks = [hall.desk, enroll("desk-2", "terminal")]
    seats = simulate(only: [], () => tasks.map(desks, desk => hall.at(desk).seat_enrolled(asha)))
    expect seats.map(seat => seat.paper.int_at("version")) == [1, 1]
  })
}
