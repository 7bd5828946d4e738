import ../playback { Ledger }

// The figures are in milligrams. Mineral is supplied in whole grams, so with one part rounded down
// and the other up, they still add up exactly.
pub view Balance(ledger: Ledger) {
  <section class="ledger" aria-label="Mineral">
    <meter
      aria-label="Share in veins"
      max={max(ledger.supplied, 1)}
      value={ledger.in_veins}
    ></meter>
    <dl>
      <div><dt>"Supplied"</dt><dd>"{(ledger.supplied / 1000).with_commas()} mg"</dd></div>
      <div><dt>"In veins"</dt><dd>"{(ledger.in_veins / 1000).with_commas()} mg"</dd></div>
      <div><dt>"Left over"</dt><dd>"{ledger.left_over.ceil_div(1000).with_commas()} mg"</dd></div>
    </dl>
  </section>
}
