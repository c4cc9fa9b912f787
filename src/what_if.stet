// The preview of a cut. Anyone in the showroom may ask for one, and it saves nothing.
import server/backend { User }
import ../share/chain { Chain }
import ./state { State }
import ./tracing

pub data Preview { chain: Chain }

export query preview(user: User, db: State, cut_ids: List<Text>) -> Preview {
  Preview { chain: tracing.chain_of(db.plan(user), cut_ids) }
}
