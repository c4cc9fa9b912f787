// Who made or undid a cut, or gave or withdrew an approval, as the page is told it.
import ./account
import ./state { Act, State }

// `name` is the person's present one.
pub data Signature { name: Text, at: Moment }

pub fn Signature.of(db: State, act: Act) -> Signature {
  Signature { name: account.name_of(db, act.by), at: act.at }
}
