// A number of coins, with a gold piece beside it that a screen reader speaks as a word.
pub view Coins(count: Int) {
  <span class="coins">
    "{count}"
    <svg viewBox="0 0 20 20" role="img" aria-label={if count == 1 { "coin" } else { "coins" }}>
      <circle cx="10" cy="10" r="9" fill="#f2bd3c" stroke="#a86f12" stroke-width="2"/>
      <path d="M10 5.5l3.5 4.5l-3.5 4.5l-3.5-4.5z" fill="#c98d1c"/>
    </svg>
  </span>
}
