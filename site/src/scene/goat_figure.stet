// A goat who faces right, with his hooves at the origin.
import ../goat { Goat }

data Looks { size: F64, coat: Literal, shade: Literal, horn: F64, beard: F64 }

table looks(goat: Goat) -> Looks {
  :little => Looks { size: 1.0, coat: "#fffaf0", shade: "#ddd2bd", horn: 0.5, beard: 0.5 }
  :middle => Looks { size: 1.15, coat: "#e0b27c", shade: "#b98750", horn: 0.9, beard: 1.0 }
  :great  => Looks { size: 1.32, coat: "#c4c2c8", shade: "#8f8c96", horn: 1.3, beard: 1.5 }
}

// `fullness` is the share of his coins that's still in the purse.
pub view GoatFigure(goat: Goat, fullness: F64, is_trotting: Bool = false) {
  live look = looks(goat)

  <g class.trotting={is_trotting} transform="scale({@look.size})" stroke-linecap="round">
    <Leg x={-12} color={@look.shade} is_late={true}/>
    <Leg x={19} color={@look.shade} is_late={false}/>
    <path class="tail" d="M-25-42q-11-3-10-15q9 3 15 10z" fill={@look.shade}/>
    <path
      d="M-29-34q-1-16 20-15h19l11-16l15 8l-9 26q-3 14-19 14h-22q-15-1-15-17z"
      fill={@look.coat}
    />
    <Leg x={-20} color={@look.coat} is_late={false}/>
    <Leg x={11} color={@look.coat} is_late={true}/>
    <g class="head">
      <path
        transform="translate(28 -70) scale({@look.horn})"
        d="M5 2Q2-20-20-16Q-7-12-4 4z"
        fill="#6b5136"
      />
      <path
        transform="translate(41 -52) scale({@look.beard})"
        d="M-5-3h9q0 9-6 14q-1-7-3-14z"
        fill={@look.shade}
      />
      <path d="M19-63q2-11 13-9q7 2 16 12q4 8-5 10q-21 2-24-13z" fill={@look.coat}/>
      <path d="M24-66q-11-3-16 6q11 4 17-2z" fill={@look.shade}/>
      <circle cx="34" cy="-63" r="2.1" fill="#2b2118"/>
      <circle cx="47" cy="-58" r="1.8" fill="#b5695a"/>
      <path d="M39-55q3 2 6 1" fill="none" stroke="#2b2118"/>
    </g>
    <path d="M-4-49v9" stroke="#5b2a1a" stroke-width="3"/>
    <g class="pouch" transform="translate(-4 -41) scale({0.45 + 0.65 * fullness})">
      <path d="M-5-2h10l-2 5q10 6 8 14q-2 6-11 6t-11-6q-2-8 8-14z" fill="#b23a26"/>
      <path d="M-4 3h8" stroke="#f2bd3c" stroke-width="2"/>
      <circle cy="14" r="3.5" fill="#f2bd3c"/>
    </g>
  </g>
}

// Legs that are late swing half a stride behind the others.
view Leg(x: Int, color: Literal, is_late: Bool) {
  <g class="leg" class.late={is_late}>
    <path d="M{x}-24v20" stroke={color} stroke-width="6"/>
    <path d="M{x - 3}-4h6l1 4h-7z" fill="#3a2d22"/>
  </g>
}
