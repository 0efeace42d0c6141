// How far an expedition has got, what's in the purse, and what the drop costs.
import ../state/voyage
import ../trade/expedition { planets_visited }
import ../trade/mine { price_of }
import ./wording { coins }

pub view Purse() {
  expedition = voyage.current else return

  <dl class="purse">
    <div>
      <dt>"Expedition {expedition.number}"</dt>
      <dd>"Planet {expedition.left_behind.size + 1} of {planets_visited}"</dd>
    </div>
    if voyage.purse is some(purse) {
      <div><dt>"Purse"</dt><dd class="coins">{coins(purse)}</dd></div>
    }
    if not voyage.is_over and voyage.shot is some(shot) {
      <div><dt>"Drop's price"</dt><dd>{coins(price_of(shot.size))}</dd></div>
    }
  </dl>
}
