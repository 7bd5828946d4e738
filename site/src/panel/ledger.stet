import ../playback { Ledger }

pub view Balance(ledger: Ledger) {
  live figures = ledger.in_milligrams()

  <section class="ledger" aria-label="Mineral">
    <meter
      aria-label="Share in veins"
      max={max(ledger.supplied, 1)}
      value={ledger.in_veins}
    ></meter>
    <dl>
      <div><dt>"Supplied"</dt><dd>"{@figures.supplied.with_commas()} mg"</dd></div>
      <div><dt>"In veins"</dt><dd>"{@figures.in_veins.with_commas()} mg"</dd></div>
      <div><dt>"Left over"</dt><dd>"{@figures.left_over.with_commas()} mg"</dd></div>
    </dl>
  </section>
}
