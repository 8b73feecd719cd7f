// The banner above a chain that fits, for a booking and for a change alike.
import icons { Icon }
import ../../src/itinerary { Request }
import ./words

// `children` is the button that takes the chain.
pub view ChainFits(request: Request, children: view()) {
  <div class="verdict" role="status">
    <Icon name={icons.circle_check}/>
    <hgroup>
      <h2>"There are beds every night"</h2>
      <p>{words.summary(request)}</p>
    </hgroup>
    children()
  </div>
}
