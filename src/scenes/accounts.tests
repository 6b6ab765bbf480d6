// Names, logins and passwords, as members meet them on the real server.
import tasks
import server/scenarios { TestClient, anonymous, as_user, day, kill, start, wait }
import /src/main { with_server }
import ./helpers {
  challenge, change_password, credentials, is_refused, join_as, log_in, sign_up, with_key,
}

with scenarios

fn list_status(member: TestClient) -> Int { member.get("/games").status() }

test "a name has one account, whatever its capitals, and a sign-up can't be retried" {
  with_server(() => {
    (joining, body) = (with_key(anonymous(), "k"), credentials("ann", "a long password"))
    expect joining.post("/join", body).status() == 200
    expect is_refused(joining.post("/join", body), 409, "taken")
    expect is_refused(join_as("ANN"), 409, "taken")

    login = anonymous().post("/login", credentials("ANN", "a long password"))
    expect login.status() == 200 and login.text_at("name") == "ann"
    made = challenge(sign_up("bo"), "ANN")
    expect made.status() == 201 and made.text_at("copper.name") == "ann"
    for wrong in [credentials("ann", "a wrong password"), credentials("cy", "a long password")] {
      expect is_refused(anonymous().post("/login", wrong), 401, "bad_password")
    }
  })
}

test "logging out ends just that login, even after a restart" {
  with_server(() => {
    (ann, spare) = (sign_up("ann"), log_in("ann"))
    expect ann.post("/logout", "").status() == 204
    expect ann.post("/logout", "").status() == 401
    kill()
    start([])
    expect list_status(ann) == 401 and list_status(spare) == 200
  })
}

test "a login that's used daily lasts 365 days, and one that's left alone lasts 30" {
  set_time_limit(120s)
  with_server(() => {
    (ann, bo) = (sign_up("ann"), sign_up("bo"))
    for days in 1..=364 {
      wait(day, jumps: 1)
      expect list_status(ann) == 200
      if days == 31 { expect list_status(bo) == 401 }
    }

    wait(day - 1m, jumps: 1)
    expect list_status(ann) == 200
    wait(2m)
    expect list_status(ann) == 401
    expect list_status(log_in("ann")) == 200 and list_status(log_in("bo")) == 200
  })
}

test "a login's 30 days count from its last request, even across a restart" {
  with_server(() => {
    ann = sign_up("ann")
    wait(each(1h, day * 29), jumps: 1)
    for _ in 0..2 {
      expect list_status(ann) == 200
      wait(2m)
      kill()
      start([])
      wait(day * 30 - 5m, jumps: 1)
    }

    expect list_status(ann) == 200
    wait(day * 30 + 1m, jumps: 1)
    expect list_status(ann) == 401
  })
}

fn logs_in(name: Str, password: Str) -> Bool {
  anonymous().post("/login", credentials(name, password)).status() == 200
}

test "a new password ends all of that member's logins and begins one, unless it's refused" {
  with_server(() => {
    (ann, spare, bo) = (sign_up("ann"), log_in("ann"), sign_up("bo"))
    id = challenge(bo, "ann").text_at("id")
    expect is_refused(
      change_password(ann, each("wrong", ""), "a new password"),
      403,
      "bad_password",
    )
    expect is_refused(change_password(ann, "ann password", "short"), 400, "bad_password")
    expect change_password(anonymous(), "ann password", "a new password").status() == 401
    expect list_status(ann) == 200 and list_status(spare) == 200 and logs_in("ann", "ann password")

    changed = change_password(ann, "ann password", "a new password")
    expect changed.status() == 200
    if each(false, true) {
      kill()
      start([])
    }

    expect list_status(ann) == 401 and list_status(spare) == 401 and list_status(bo) == 200
    expect as_user("ann").with_login(changed).get("/games").text_at("games.0.id") == id
    expect not logs_in("ann", "ann password") and logs_in("ann", "a new password")
  })
}

test "a new password is refused just if sign-up would refuse it" {
  with_server(() => {
    for (name, password, status) in [
      ("ann", "7 chars", 400),
      ("bo", "iloveyou", 400),
      ("Cy Robertson", " cy ROBERTSON ", 400),
      ("José García", "jose\u{301} garci\u{301}a", 400),
      ("Eva Straße", "EVA STRASSE", 400),
      ("İpek Işık", "ipek işik", 400),
      ("Dee Robertson", "Dee Robertson!", 200),
      ("fay", "has a \u{0} in it", 200),
    ] {
      expect anonymous().post("/join", credentials(name, password)).status() == status
      other = if status == 200 { "{name} 2" } else { name }
      member =
        as_user(name).with_login(anonymous().post("/join", credentials(other, "the first one")))
      reply = change_password(member, "the first one", password)
      expect reply.status() == status
      if status == 400 {
        expect reply.text_at("error") == "bad_password" and list_status(member) == 200
      }
    }
  })
}

test "a new password is judged before the old one, and can be the same" {
  with_server(() => {
    ann = sign_up("ann")
    id = challenge(sign_up("bo"), "ann").text_at("id")
    expect is_refused(change_password(ann, "wrong", "short"), 400, "bad_password")
    changed = change_password(ann, "ann password", "ann password")
    expect changed.status() == 200 and list_status(ann) == 401
    expect as_user("ann").with_login(changed).get("/games").text_at("games.0.id") == id
  })
}

test "when two logins change the password at once, just one succeeds, and only its token works" {
  with_server(() => {
    logins = [sign_up("ann"), log_in("ann")]
    replies = simulate(
      only: [],
      () => tasks.map_index(2, i => change_password(logins[i], "ann password", "new password {i}")),
    )

    expect replies.count(reply => reply.status() == 200) == 1
    for i, reply in replies {
      expect list_status(logins[i]) == 401
      expect logs_in("ann", "new password {i}") == (reply.status() == 200)
      if reply.status() == 200 { expect list_status(as_user("ann").with_login(reply)) == 200 }
    }
  })
}

test "whatever fails, the old logins end just if the password has changed" {
  with_server(() => {
    (ann, spare) = (sign_up("ann"), log_in("ann"))
    reply = simulate(() => change_password(ann, "ann password", "a new password"))
    is_changed = logs_in("ann", "a new password")
    if reply.end is :status(200) { expect is_changed }
    expect logs_in("ann", "ann password") != is_changed
    expect list_status(spare) == if is_changed { 401 } else { 200 }
  })
}

test "a name that could pass for another is refused, and names in one script aren't" {
  with_server(() => {
    ann = sign_up("ann")
    for name in ["Анна", "Иван2", "李明", "José", "Ann Lee", "ann@lab"] {
      expect join_as(name).text_at("name") == name and challenge(ann, name).status() == 201
    }

    for name in ["\u{430}nn", "b\u{3bf}", "\u{ff41}nn", "Ann  Lee"] {
      expect is_refused(join_as(name), 400, "bad_name")
      expect is_refused(challenge(ann, name), 422, "no_such_rival")
    }
  })
}

// Each kind of character that the rule names, with both ends of each range and their neighbors.
const latin = "AZazm"
const greek_or_cyrillic = "\u{370}\u{3bf}\u{430}\u{52f}"
const full_width = "\u{ff01}\u{ff41}\u{ff5e}"
const harmless = "@[`\{7é李\u{36f}\u{531}\u{fefc}\u{ff5f}"

test "any two characters, side by side or apart, are refused just as README.md says" {
  set_time_limit(120s)
  characters = (latin + greek_or_cyrillic + full_width + harmless + " ").chars.map(it => "{it}")
  first = each(characters)
  with_server(() => {
    for number, second in characters {
      for between in ["", "-"] {
        // The digits make each name a new one, and keep a space from either end.
        name = "{number}{first}{between}{second}0"
        kinds = [latin, greek_or_cyrillic, full_width].map(
          it => it.contains(first) or it.contains(second)
        )
        if (kinds[0] and kinds[1]) or kinds[2] or first + between + second == "  " {
          expect is_refused(join_as(name), 400, "bad_name")
        } else {
          expect join_as(name).status() == 200
        }
      }
    }
  })
}
