// Names, logins and passwords, as members meet them on the real server.
import server/scenarios { TestClient, anonymous, day, kill, start, wait }
import ./main { log_in, sign_up, with_data_before_limits, with_server }

with scenarios

fn list_status(member: TestClient) -> Int { member.get("/games").status() }

test "a login that's used daily lasts 365 days, and one that's left alone lasts 30" {
  set_time_limit(120s)
  with_server(() => {
    (ann, bo) = (sign_up("ann"), sign_up("bo"))
    for days in 1..=364 {
      wait(day, jumps: 1)
      expect list_status(ann) == 200
      if days == 31 { expect list_status(bo) == 401 }
    }

    wait(day - 1m, jumps: 1)
    expect list_status(ann) == 200
    wait(2m)
    expect list_status(ann) == 401
    expect list_status(log_in("ann")) == 200 and list_status(log_in("bo")) == 200
  })
}

test "a login's 30 days count from its last request, even across a restart" {
  with_server(() => {
    ann = sign_up("ann")
    wait(each(1h, day * 29), jumps: 1)
    for _ in 0..2 {
      expect list_status(ann) == 200
      wait(2m)
      kill()
      start([])
      wait(day * 30 - 5m, jumps: 1)
    }

    expect list_status(ann) == 200
    wait(day * 30 + 1m, jumps: 1)
    expect list_status(ann) == 401
  })
}

test "a login from before they lasted a year still works" {
  with_data_before_limits(() => {
    bo = anonymous().with_header("authorization", "Bearer [REDACTED]")
    expect bo.get("/games").text_at("games.0.tin.name") == "bo"
  })
}
