// The routes for the quality manager's tables.
import error
import format
import json { Json }
import server/http { Request, Response, SignedIn }
import server/verbs { Verbs }
import ./access
import ./listing { Listing, Wanted }
import ./names { Code }
import ./product { Product, Profile, Revision }
import ./state { database, long_change }
import ./units { minute_of }

const max_revisions = 1_000

pub fn add_routes(edit router: http.Router<Text>) {
  router.read("GET /products", list_products)
  options = http.Options { time_limit: long_change }
  router.with(options, group => group.write("PUT /products/:id", set_profile))
}

data ProductView is Json { id: Text, profile: format.Flat<Profile> }

fn set_profile(caller: SignedIn<Text>, request: Request, id: Code, profile: Profile) -> Response {
  database.write(request, caller, (state, tx) => {
    access.permit_change(state, tx, :set_tables)
    view = ProductView { id, profile: format.Flat(profile) }
    var product = state.products.get(id) else {
      state.products.insert(id, Product { original: profile })
      return http.json_of(201, view)
    }

    now = minute_of(tx.now)

    // After the clock is set back, a revision may be dated ahead of it, and has to be overruled.
    if product.profile_at(now) != profile or product.revisions.any(it => it.from > now) {
      if product.revisions.size >= max_revisions {
        fail error.conflict("That product has too many revisions.", code: "too_many_revisions")
      }

      state.inventory.reopen(now)
      product.revisions.push(Revision { from: now, profile })
      state.products.put(id, product)
    }

    http.json_of(200, view)
  })
}

fn list_products(caller: SignedIn<Text>, request: Request, wanted: Wanted) -> Listing<ProductView> {
  now = minute_of(Clock.now())
  database.read(request, state => {
    _ = access.permit(state, caller.id, :see_setup)
    listing.of(state.products.all().page(wanted.cursor, wanted.limit, (id, product) => {
      ProductView { id, profile: format.Flat(product.profile_at(now)) }
    }))
  })
}
