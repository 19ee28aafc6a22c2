// The routes for rooms and their sensors.
import error
import json { Json }
import server/account
import server/api_keys
import server/http { Created, Request, Response, SignedIn, Staff }
import server/members
import server/verbs { Verbs }
import ./access
import ./climate { Air, ReadingMinutes, Room, RoomKind }
import ./listing { Listing, Wanted }
import ./names { Code, Name }
import ./state { database }
import ./units { Celsius, minute_of }

pub fn add_routes(edit router: http.Router<Text>) {
  router.read("GET /rooms", list_rooms)
  router.write("POST /rooms", add_room)
  router.read("GET /rooms/:room/air", show_air)
  router.read("GET /rooms/:room/sensors", list_sensors)
  router.write("DELETE /rooms/:room/sensors/:id", remove_sensor)
  router.with(members.slow, group => group.write("POST /rooms/:room/sensors", add_sensor))
}

data RoomView is Json {
  id: Code,
  kind: RoomKind,
  assumed_celsius: Celsius,
  reading_minutes: ReadingMinutes = 15,
}

fn add_room(caller: Staff<Text>, request: Request, new: RoomView) -> Response {
  database.write(request, caller, (state, tx) => {
    access.permit_change(state, tx, :manage_rooms)
    if state.rooms.has(new.id) { fail error.conflict("That id is in use.", code: "taken") }
    RoomView { id, kind, assumed_celsius, reading_minutes } = new
    state.rooms.insert(id, Room { kind, assumed_celsius, reading_minutes })
    Created(new).respond()
  })
}

fn list_rooms(caller: SignedIn<Text>, request: Request, wanted: Wanted) -> Listing<RoomView> {
  database.read(request, state => {
    _ = access.permit(state, caller.id, :see_setup)
    listing.of(state.rooms.all().page(wanted.cursor, wanted.limit, (id, room) => {
      Room { kind, assumed_celsius, reading_minutes } = room
      RoomView { id, kind, assumed_celsius, reading_minutes }
    }))
  })
}

fn show_air(caller: SignedIn<Text>, request: Request, room: Str) -> Air {
  now = minute_of(Clock.now())
  database.read(request, state => {
    _ = access.permit(state, caller.id, :see_setup)
    settings = error.found(state.rooms.get(room))
    climate.air_in_hour(state.readings, room, settings, now.floor_div(60))[now.floor_mod(60)]
  })
}

// A sensor is an API key whose team is its room. The key outlasts the admin's session, so they have
// to give their password unless they've just logged in.
data NewSensor is Json { label: Name, password: account.Password? }

fn add_sensor(caller: SignedIn<Text>, request: Request, room: Str, new: NewSensor) -> Response {
  _ = access.permit(database.state(), caller.id, :manage_rooms)
  api_keys.create(
    request,
    caller,
    new.password,
    new.label,
    database,
    password_grace: 10m,
    (state, tx, key) => {
      access.permit_change(state, tx, :manage_rooms)
      _ = error.found(state.rooms.get(room))
      Created(key).respond()
    },
    rights: :team(room),
  )
}

fn list_sensors(caller: Staff<Text>, room: Str) -> Listing<api_keys.Key> {
  state = database.state()
  _ = access.permit(state, caller.id, :manage_rooms)
  _ = error.found(state.rooms.get(room))
  Listing { items: api_keys.list(database.members(), :team(room)), next: none }
}

fn remove_sensor(caller: Staff<Text>, request: Request, room: Str, id: Str) -> Response {
  database.write(request, caller, (state, tx) => {
    access.permit_change(state, tx, :manage_rooms)
    api_keys.revoke(edit tx, :team(room), id)
    http.empty(204)
  })
}
