// What the scenes share: two routes, the coordinator's requests and a marshal's.
import json { Json, RawJson }
import server/scenarios { Reply, TestClient, as_user, kill, start }
import ../main { token, with_server }

pub data Stretch { from: Text, to: Text, meters: Int }
pub data Timing { minutes_per_km: Int, grace_minutes: Int, offline_minutes: Int }

pub data NewWalk {
  name: Text,
  checkpoints: List<Text>,
  stretches: List<Stretch>,
  timing: Timing? = none,
}

pub NewWalk is Json

pub fn stretches_of(listed: [(Str, Str, Int)]) -> List<Stretch> {
  listed.map(((from, to, meters)) => Stretch { from, to, meters })
}

// This is README.md's route.
//
// start ─2 km─ mill ─4 km─ ridge ─3 km─ finish
//                └─────────2 km──────────┘
pub const hills = NewWalk {
  name: "hills",
  checkpoints: ["start", "mill", "ridge", "finish"],
  stretches: stretches_of([
    ("start", "mill", 2000),
    ("mill", "finish", 2000),
    ("mill", "ridge", 4000),
    ("ridge", "finish", 3000),
  ]),
}

// start ─2 km─ mill ─4 km─ ridge ─2 km─ tarn ─2 km─ bridge ─1 km─ finish
//                └────────────────2 km────────────────┘
pub const lakes = NewWalk {
  name: "lakes",
  checkpoints: ["start", "mill", "ridge", "tarn", "bridge", "finish"],
  stretches: stretches_of([
    ("start", "mill", 2000),
    ("mill", "ridge", 4000),
    ("ridge", "tarn", 2000),
    ("tarn", "bridge", 2000),
    ("mill", "bridge", 2000),
    ("bridge", "finish", 1000),
  ]),
}

// Its name begins with the first walk's, to catch a search that confuses the two.
pub const other_lakes = NewWalk { ..lakes, name: "lakes-2" }

pub fn coordinator() -> TestClient {
  as_user("coordinator").with_header("authorization", "Bearer {token}")
}

pub fn create(new: NewWalk) -> Reply { coordinator().post("/walks", json.encode(new)) }

// A walk on the server. Its methods are the coordinator's requests, unless `by` names a caller.
pub data Walk { name: Text }

pub fn set_up(new: NewWalk) -> Walk {
  expect create(new).status() == 201
  Walk { name: new.name }
}

pub fn Walk.path(self) -> Text { "/walks/{@name}" }

pub fn Walk.get(self, rest: Str) -> Reply { coordinator().get("{@path()}/{rest}") }

pub fn Walk.board(self) -> Reply { coordinator().get(@path()) }

// Returns the starters, the finishers, the withdrawals and those who are still out.
pub fn Walk.counts(self) -> List<Int> {
  board = @board()
  ["starters", "finished", "withdrawn", "still_out"].map(name => board.int_at("counts.{name}"))
}

pub fn Walk.online_checkpoints(self) -> List<Text> {
  items_in(@board(), "checkpoints")
    .filter(view => not view.at("is_offline").bool())
    .map(view => view.at("name").text())
}

pub fn Walk.page_of(self, badge: Int) -> Reply { @get("walkers/{badge}") }

pub fn Walk.status_of(self, badge: Int) -> Text { @page_of(badge).text_at("status") }

pub fn Walk.loop_of(self, badge: Int) -> Text? {
  json.parse(@page_of(badge).body).at("loop").opt_text()
}

pub fn Walk.likely_of(self, badge: Int) -> Text? {
  page = @page_of(badge)
  if page.json_at("likely_stretch") == "null" { return none }
  "{page.text_at("likely_stretch.from")} to {page.text_at("likely_stretch.to")}"
}

pub fn Walk.overdue_after(self, badge: Int) -> Moment {
  json.decode<Moment>(@page_of(badge).json_at("overdue_after"))
}

pub fn Walk.listed(self, query: Str = "") -> List<Int> {
  badges_in(@get("walkers?{query}"), "walkers")
}

pub fn Walk.overdue(self) -> Reply { @get("overdue") }

pub fn Walk.overdue_badges(self) -> List<Int> { badges_in(@overdue(), "overdue") }

// Returns none unless they're on the overdue list.
pub fn Walk.overdue_since(self, badge: Int) -> Moment? {
  place = try @overdue_badges().find(badge)
  json.decode<Moment>(@overdue().json_at("overdue.{place}.overdue_since"))
}

// `phone` is left out if it's none, and is null if it's `some(none)`.
pub data Entrant { badge: Int, name: Text, phone: Text?? = none, loop: Text? = none }
Entrant is Json

pub fn numbered(badges: [Int]) -> List<Entrant> {
  badges.map(badge => Entrant { badge, name: "Walker {badge}" })
}

pub fn ann(badge: Int, chosen: Text? = none) -> Entrant {
  Entrant { badge, name: "Ann", phone: some("555 0100"), loop: chosen }
}

pub fn Walk.register(self, entrants: List<Entrant>) -> Reply {
  coordinator().post("{@path()}/walkers", json.object().put("walkers", entrants).finish())
}

data Correction is Json { name: Text, phone: Text?? = none }

pub fn Walk.correct_entry(self, badge: Int, name: Str, phone: Text?? = none) -> Reply {
  coordinator().put("{@path()}/walkers/{badge}/entry", json.encode(Correction { name, phone }))
}

pub fn Walk.set_no_show(self, badge: Int, is_no_show: Bool = true) -> Reply {
  body = json.object().put("is_no_show", is_no_show).finish()
  coordinator().put("{@path()}/walkers/{badge}/no-show", body)
}

pub fn Walk.withdraw_by_call(self, badge: Int, at: Moment) -> Reply {
  coordinator().post("{@path()}/walkers/{badge}/withdrawals", json.object().put("at", at).finish())
}

pub fn Walk.switch_by_call(
  self,
  badge: Int,
  chosen: Text?,
  at: Moment,
  by: TestClient? = none,
) -> Reply {
  body = json.object().put("at", at).put("loop", chosen).finish()
  (by else coordinator()).put("{@path()}/walkers/{badge}/switch", body)
}

pub fn Walk.strike_sighting<T: Json>(self, badge: Int, checkpoint: Str, at: T) -> Reply {
  body = json.object().put("kind", "sighting").put("checkpoint", checkpoint).put("at", at).finish()
  coordinator().post("{@path()}/walkers/{badge}/strikes", body)
}

pub fn Walk.strike_withdrawal(self, badge: Int, at: Moment) -> Reply {
  body = json.object().put("kind", "withdrawal").put("at", at).finish()
  coordinator().post("{@path()}/walkers/{badge}/strikes", body)
}

pub fn Walk.put_loop(self, name: Str, stops: Str, by: TestClient? = none) -> Reply {
  body = json.object().put("checkpoints", stops.words().map(stop => Text(stop))).finish()
  (by else coordinator()).put("{@path()}/loops/{name}", body)
}

pub fn Walk.issue_key(self, checkpoint: Str) -> Reply {
  body = json.object().put("label", @name).finish()
  coordinator().post("{@path()}/checkpoints/{checkpoint}/phones", body)
}

pub fn Walk.revoke(self, phone_id: Str) -> Reply {
  coordinator().delete("{@path()}/phones/{phone_id}")
}

// Someone who calls a checkpoint's routes.
pub data Marshal { client: TestClient, path: Text, phone_id: Text = "" }

// Returns a marshal with a new phone, which hasn't been heard yet.
pub fn Walk.marshal_at(self, checkpoint: Str) -> Marshal {
  issued = @issue_key(checkpoint)
  client = as_user("{@name}-{checkpoint}").with_login(issued, token_at: "key")
  Marshal { ..@acting_at(checkpoint, client), phone_id: issued.text_at("id") }
}

// Returns a caller who needn't have a key for this checkpoint.
pub fn Walk.acting_at(self, checkpoint: Str, by: TestClient? = none) -> Marshal {
  Marshal { client: by else coordinator(), path: "{@path()}/checkpoints/{checkpoint}" }
}

pub fn Marshal.with_idempotency_key(self, key: Str) -> Marshal {
  Marshal { ..self, client: @client.with_header("idempotency-key", key) }
}

// Its badge and its time are kept as JSON, so that a test can spell them in any way.
pub data Scan { badge: RawJson, at: RawJson, loop: Text? = none }
Scan is Json

pub fn scans(badges: [Int], at: Moment, chosen: Text? = none) -> List<Scan> {
  badges.map(badge => Scan { badge: json.encode_raw(badge), at: json.encode_raw(at), loop: chosen })
}

pub fn spelled_scan(badge: Str, at: Str) -> Scan {
  Scan { badge: json.decode<RawJson>(badge), at: json.decode<RawJson>(at) }
}

data Upload is Json { sightings: List<Scan>?, withdrawals: List<Scan>? }

// A list that isn't given is left out, so with neither this sends `{}`.
pub fn Marshal.upload(
  self,
  sightings: List<Scan>? = none,
  withdrawals: List<Scan>? = none,
) -> Reply {
  @client.post("{@path}/reports", json.encode(Upload { sightings, withdrawals }))
}

// Uploads sightings, which all have to be recorded.
pub fn Marshal.scan(self, badges: [Int], at: Moment) {
  expect @upload(scans(badges, at)).int_at("recorded") == badges.size
}

// Uploads withdrawals, which all have to be recorded.
pub fn Marshal.withdraw(self, badges: [Int], at: Moment) {
  expect @upload(withdrawals: scans(badges, at)).int_at("recorded") == badges.size
}

pub fn Marshal.check_in(self) { expect @upload().status() == 200 }

pub fn Marshal.look(self) -> Reply { @client.get(@path) }

pub fn Marshal.standing(self) -> Text { @look().text_at("standing") }

pub fn Marshal.is_offline(self) -> Bool { json.parse(@look().body).at("is_offline").bool() }

pub fn Marshal.close(self) -> Reply { @client.post("{@path}/close", "") }

pub fn Marshal.reopen(self) -> Reply { @client.post("{@path}/reopen", "") }

pub fn Marshal.overdue(self) -> Reply { @client.get("{@path}/overdue") }

// Returns the badges on a checkpoint's list, which mustn't have been cut short.
pub fn Marshal.overdue_badges(self) -> List<Int> {
  reply = @overdue()
  expect reply.int_at("overdue.size") == reply.int_at("total")
  badges_in(reply, "overdue")
}

// The next three are what the coordinator does about this checkpoint, unless `by` names a caller.
pub fn Marshal.refusals(self, by: TestClient? = none) -> Reply {
  (by else coordinator()).get("{@path}/refusals")
}

pub fn Marshal.refused_badges(self) -> List<Int> { badges_in(@refusals(), "refusals") }

data Dismissal is Json { sightings: List<Scan>?, more: Bool? }

pub fn Marshal.dismiss(
  self,
  sightings: List<Scan>? = none,
  more: Bool? = none,
  by: TestClient? = none,
) -> Reply {
  (by else coordinator()).post("{@path}/dismissals", json.encode(Dismissal { sightings, more }))
}

// Runs a scene on the lakes, with these badges registered and no phones or loops.
pub fn with_lakes(badges: [Int], scene: fn(Walk)) {
  with_server(() => {
    walk = set_up(lakes)
    expect walk.register(numbered(badges)).status() == 204
    scene(walk)
  })
}

pub data Phones { start: Marshal, mill: Marshal, ridge: Marshal, finish: Marshal }

pub fn Phones.in_order(self) -> List<Marshal> { [@start, @mill, @ridge, @finish] }

pub fn Phones.standings(self) -> List<Text> { @in_order().map(phone => phone.standing()) }

// Tries to close each checkpoint in route order, and returns "closed" or the error for each.
pub fn Phones.close_each(self) -> List<Text> {
  @in_order().map(phone => {
    reply = phone.close()
    if reply.status() == 204 { Text("closed") } else { error_of(reply) }
  })
}

pub const all_closed: List<Text> = List.filled(4, Text("closed"))
pub const waiting = "409 walkers_to_come"

// Runs a scene on the hills, with README.md's two loops and nobody registered. Each checkpoint has
// one phone, which has just been heard.
pub fn with_hills(scene: fn(Walk, Phones)) {
  with_server(() => {
    walk = set_up(hills)
    expect walk.put_loop("short", "start mill finish").status() == 204
    expect walk.put_loop("long", "start mill ridge finish").status() == 204

    phones = Phones {
      start: walk.marshal_at("start"),
      mill: walk.marshal_at("mill"),
      ridge: walk.marshal_at("ridge"),
      finish: walk.marshal_at("finish"),
    }

    for phone in phones.in_order() { phone.check_in() }
    scene(walk, phones)
  })
}

pub fn crash_and_restart() {
  kill()
  start([])
}

pub fn ago(time: Duration) -> Moment { Clock.now() - time }

pub fn error_of(reply: Reply) -> Text { "{reply.status()} {reply.text_at("error")}" }

pub fn items_in(reply: Reply, list: Str) -> List<json.Tree> {
  json.parse(reply.body).at(list).items().map(item => item.tree())
}

pub fn badges_in(reply: Reply, list: Str) -> List<Int> {
  List.filled_by(reply.int_at("{list}.size"), i => reply.int_at("{list}.{i}.badge"))
}

// Returns each refusal in a list, as its badge and its reason.
pub fn reasons_in(reply: Reply, list: Str) -> List<Text> {
  items_in(reply, list).map(each => "{each.at("badge").int()} {each.at("reason").text()}")
}

data PlaceAndTime is Json { checkpoint: Text, at: Moment }

// Returns how a reply lists sightings or withdrawals.
pub fn reports_json(reports: [(Str, Moment)]) -> Text {
  json.encode(reports.map(((checkpoint, at)) => PlaceAndTime { checkpoint, at }))
}
