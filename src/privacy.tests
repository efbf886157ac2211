// The proofs cover the functions that make replies. This runs the real main twice, with different
// rivals, and compares every byte that one customer is sent.
import random
import server/scenarios { write_bytes }
import ./main

with scenarios

// Two of these begin as the viewer's name does, which a careless key or comparison would confuse.
const rivals: [Str] = ["globe", "her", "herald.2"]

fn send(user: Str, request: Str) -> Text {
  write_bytes(user, "{request}\n", 10s).bytes().utf8_lossy()
}

fn one_of(edit rng: random.Rng, choices: [Str]) -> Text { choices[rng.below(choices.size)] }

fn any_area(edit rng: random.Rng) -> Text {
  "{one_of(edit rng, ["world", "fr", "us"])} {one_of(edit rng, ["web", "print", "all"])}"
}

fn viewer_request(edit rng: random.Rng, step: Int) -> Text {
  picture = one_of(edit rng, ["p1", "p2"])
  order = "order-{rng.below(step + 1)}"
  match rng.below(8) {
    0 | 1 => "DROP p1\nDROP p2\n{viewer_terms(edit rng)}\nPICK {picture}\nCOMMIT {order}"
    2 => "{viewer_terms(edit rng)}\nCHECK {picture}"
    3 => "{viewer_terms(edit rng)}\nSEARCH news\nSEARCH news cleared\nNEXT"
    4 => "PICK {picture}\nSELECTION\nCOMMIT {order}"
    5 => "ORDER {order}"
    6 => "SHOW {picture}\nTERRITORIES"
    else => "RIGHTS {picture}\nREVOKE {picture} {step}\nDEAL {picture} globe us web 2027-09-01"
  }
}

fn viewer_terms(edit rng: random.Rng) -> Text {
  period = one_of(edit rng, ["2027-01-01..", "2027-03-01..2027-03-09", "2027-04-01", "2027-05-01"])
  "WANT {any_area(edit rng)} {period} {one_of(edit rng, ["shared", "exclusive"])}"
}

// Rivals never block each other, since each exclusive has a day to itself. So the same rights get
// recorded, whichever of them asks.
fn rival_step(edit rng: random.Rng, rival: Str, order: Str, day: Int) {
  picture = one_of(edit rng, ["p1", "p2"])
  area = any_area(edit rng)
  own_day = "2027-03-{day.zero_pad(2)}"
  commit = "PICK {picture}\nCOMMIT {order}\nDROP {picture}"
  _ = match rng.below(3) {
    0 => send("desk", "DEAL {picture} {rival} {area} {own_day}")
    1 => send(rival, "WANT {area} {own_day} exclusive\n{commit}")
    else => send(rival, "WANT {area} 2027-04-01 shared\n{commit}")
  }
}

// Asks about every number that may have been given out, whoever has it.
fn answer_all(customer: Str) -> Text {
  requests = List.filled_by(40, id => "NOTICE p1 {id}\nACK p1 {id}\nNOTICE p2 {id}\nACK p2 {id}")
  send(customer, "NOTICES\n{requests.join("\n")}\nNOTICES")
}

// Returns all that the viewer is told. In the crowded world, several rivals do what one does in the
// other, they give their orders the names that the viewer does, and they answer their notices.
fn told_to_viewer(seed: Int, is_crowded: Bool) -> List<Text> {
  customers = ["herald"] + rivals
  tokens = customers.map(name => "{name}:{name}-token-0123456789").join(",")
  settings: [Str] = [
    "--listen",
    "127.0.0.1:8090",
    "STAFF_TOKENS=desk:desk-token-0123456789",
    "CUSTOMER_TOKENS={tokens}",
  ]

  var told = List<Text>(), rng = random.new(seed)
  scenarios.run(main.main, settings: settings, () => {
    for user in customers + ["desk"] {
      expect send(user, "LOGIN {user}-token-0123456789").starts_with("OK")
    }

    _ = send("desk", "DIVIDE world fr,us")
    for picture in ["p1", "p2"] {
      _ = send("desk", "PICTURE {picture} news News\nGRANT {picture} world all 2027-01-01..")
    }

    for step in 0..20 {
      rival = if is_crowded { rivals[step % 3] } else { "globe" }
      order = if is_crowded { "order-{step}" } else { "a-much-longer-secret-{99 - step}" }
      rival_step(edit rng, rival, order, day: step + 1)
      for _ in 0..3 { told.push(send("herald", viewer_request(edit rng, step))) }
    }

    for pull in [
      "EMBARGO p1 fr all 2027-01-01..",
      "REVOKE p2 2",
      "EMBARGO p1 world web 2027-01-01..",
    ] {
      _ = send("desk", pull)
      if is_crowded {
        for rival in rivals { _ = answer_all(rival) }
      }

      told.push(answer_all("herald"))
    }
  })

  told
}

test "a customer is told the same, whoever else uses a picture and whatever their orders' names" {
  seed = each(0..8)
  told = told_to_viewer(seed, is_crowded: false)
  expect told_to_viewer(seed, is_crowded: true) == told

  // Each run has the viewer meet other customers' rights, and record some of its own.
  for words in [" exclusive ", "ERR blocked", "-use herald", "OK pulled"] {
    expect told.any(reply => reply.contains(words))
  }

  expect not told.any(reply => reply.contains("globe") or reply.contains("secret"))
}
