// The ways to break a preview's chain, and the fabrics that have been chosen to be bought.
import locale
import ../../share/choice { Choice }
import ../../share/cost { Lot }
import ../../src/fabrics { SavedFabric }
import ../../src/offers { Offer }
import ../../src/what_if { Preview }
import ./fabric_forms { FabricEditor }
import ./figures { meters, pieces, priced, whole_euros }

// `on.choose` gets the ids of all the fabrics that are then chosen.
pub view OfferList(preview: Preview, is_director: Bool, on.choose: List<Text>) {
  live chosen_ids = preview.chosen_fabrics.map(fabric => fabric.id)

  <section>
    <h2 id="ways" tabindex="-1">"Ways to break the chain"</h2>
    <ul class="list choices">
      for fabric in preview.chosen_fabrics {
        <li>
          <ChosenFabric fabric={fabric} preview={preview}/>
          <button
            class="small"
            aria-label="Take back {fabric.name}"
            on.click={on.choose(@chosen_ids.filter(id => id != fabric.id))}
          >
            "Take back"
          </button>
        </li>
      }
    </ul>
    <ul class="list offers">
      for offer in preview.offers {
        <OfferRow
          offer={offer}
          is_chosen={@chosen_ids.has(offer.fabric_id)}
          is_director={is_director}
          on.buy={on.choose(@chosen_ids + [offer.fabric_id])}
        />
      }
    </ul>
  </section>
}

view ChosenFabric(fabric: Choice, preview: Preview) {
  live is_offered = preview.offers.any(offer => offer.fabric_id == fabric.id)

  <div>
    if preview.chain.purchases.first_where(it => it.fabric_id == fabric.id) is some(purchase) {
      "Buying {fabric.name}" <small>{priced(purchase.lot)}</small>
    } else {
      "{fabric.name} buys nothing"
      <small>
        if @is_offered or preview.chain.lists_as_short(fabric.id) {
          "As things are, choosing it keeps no style."
        } else {
          "The chain doesn't need it."
        }
      </small>
    }
  </div>
}

view OfferRow(offer: Offer, is_chosen: Bool, is_director: Bool, on.buy) {
  live fabric = offer.fabric
  var is_pricing = false

  <li>
    <div>
      "Save {@fabric.name}"
      <small>
        "Ask {@fabric.mill} to accept {locale.number(offer.lower_minimum)} m, or sell {locale.number(offer.more)} more of {offer.style}, which is now at {pieces(offer.quantity)}."
      </small>
      if @fabric.price is some(price) {
        <small>"Or buy {priced(Lot { length: offer.short_by, price })}."</small>
      } else {
        <small>
          "To buy the {meters(offer.short_by)} that it lacks, a director has to give it a price."
        </small>
      }
      <small class="success">
        "Keeps {figures.styles(offer.styles_kept)} and {whole_euros(offer.sales_kept)}"
        if not offer.others.is_empty() {
          verb = if offer.others.size == 1 { "is" } else { "are" }
          ", but only if {locale.list(offer.others)} {verb} saved too"
        }
      </small>
      if @fabric.price is not none and not is_chosen {
        <button
          class="small"
          aria-label="Buy up to the minimum of {@fabric.name}"
          on.click={on.buy()}
        >
          "Buy up to the minimum"
        </button>
      } else if @fabric.price is none and is_director {
        <button
          class="small"
          aria-label="Set a price for {@fabric.name}"
          on.click={@is_pricing = true}
        >
          "Set a price"
        </button>
      }
    </div>
    if @is_pricing {
      <FabricEditor
        fabric={SavedFabric { id: offer.fabric_id, details: @fabric }}
        on.close={@is_pricing = false}
      />
    }
  </li>
}
