// The troll, who stands in the river behind his bridge. His middle is at x = 0.

pub table Mood | mouth: Literal                            | brow_tilt: Int | lid_drop: Int {
  watching     | "M-34 158q34 8 68 0q-34 12-68 0z"         | 6              | 7
  gloating     | "M-38 150q38 14 76 0q-6 28-38 28t-38-28z" | -12            | 1
  sulking      | "M-32 168q32-16 64 0q-32-10-64 0z"        | 20             | 11
}

const skin: Literal = "#8aa06a"
const dark_skin: Literal = "#6c8352"
const coat: Literal = "#3f5c9e"

// `swings` changes whenever he should swing his mallet, and is 0 until he first does.
pub view TrollFigure(mood: Mood, looks_east: Bool, swings: Int) {
  <g class="troll {mood.name}" stroke-linecap="round" stroke-linejoin="round">
    <path d="M-52 290v40M52 290v40" stroke={dark_skin} stroke-width="44"/>
    <g class="breathing">
      <MalletArm key={swings} is_swinging={swings > 0}/>
      <BeggingArm/>
      <path d="M-98 292C-122 190-84 146 0 146S122 190 98 292z" fill={coat}/>
      <path d="M0 180V292" stroke="#2e4478" stroke-width="3"/>
      <path d="M12 202h0m0 66h0" stroke="#f2bd3c" stroke-width="10"/>
      <path d="M-92 178l30-20M92 178l-30-20" stroke="#f2bd3c" stroke-width="7"/>
      <Head mood={mood} looks_east={looks_east}/>
    </g>
  </g>
}

view MalletArm(is_swinging: Bool) {
  <path d="M80 186l52 26" stroke={coat} stroke-width="36"/>
  <g class="forearm" class.swinging={is_swinging}>
    <path d="M132 212l20-44" stroke={coat} stroke-width="32"/>
    <path d="M152 176l16-72" stroke="#7a5229" stroke-width="8"/>
    <rect
      x="142"
      y="86"
      width="54"
      height="28"
      rx="6"
      fill="#b98750"
      transform="rotate(12 169 100)"
    />
    <circle cx="157" cy="152" r="18" fill={skin}/>
    <path d="M146 144l14 3m-16 5l14 3m-15 5l12 3" stroke={dark_skin} stroke-width="2"/>
  </g>
}

view BeggingArm() {
  <path d="M-80 186l-42 24l-30-24" fill="none" stroke={coat} stroke-width="33"/>
  <g class="palm">
    <path
      d="M-158 178h-28l-14-11M-186 178l-20-3M-160 174l-4-17"
      fill="none"
      stroke={skin}
      stroke-width="12"
    />
    <ellipse cx="-170" cy="179" rx="21" ry="12" fill={skin}/>
  </g>
}

view Head(mood: Mood, looks_east: Bool) {
  <path d="M-54 100q-30-4-50-24q0 50 48 58zM54 100q30-4 50-24q0 50-48 58z" fill={skin}/>
  <path d="M-60 110q-18-3-32-14q8 26 32 28zM60 110q18-3 32-14q-8 26-32 28z" fill={dark_skin}/>
  <path d="M-54 76h108q6 30 14 56q8 56-68 58q-76-2-68-58q8-26 14-56z" fill={skin}/>
  <path d="M-56 72l-14 22l12-3l-5 14l17-18zM56 72l14 22l-12-3l5 14l-17-18z" fill="#b5532a"/>
  <path d={mood.mouth} fill="#40201c" stroke="#40201c" stroke-width="3"/>
  <path d="M-33 166q-6-12-2-24q9 10 12 23zM33 166q6-12 2-24q-9 10-12 23z" fill="#fff6d6"/>
  <Eye side={-1} mood={mood} looks_east={looks_east}/>
  <Eye side={1} mood={mood} looks_east={looks_east}/>
  <path
    d="M-7 106h14q17 22 15 34q-4 13-22 13t-22-13q-2-12 15-34z"
    fill="#a3ad6c"
    stroke={dark_skin}
    stroke-width="2"
  />
  <circle cx="11" cy="134" r="3.5" fill={dark_skin}/>
  <path d="M-9 107q9-6 18 0" fill="none" stroke="#d9a52c" stroke-width="3"/>
  <Cap/>
}

// `side` is -1 for the eye on the left of the picture, and 1 for the other.
view Eye(side: Int, mood: Mood, looks_east: Bool) {
  <g transform="translate({25 * side} 109)">
    <circle r="15" fill="#fffaf0"/>
    <circle
      class="pupil"
      style.translate="{if looks_east { 6 } else { -6 }}px 4px"
      r="5"
      fill="#2b2118"
    />
    <g clip-path="circle(15px at 0 0) view-box">
      <rect
        class="lid"
        x="-16"
        y="-44"
        width="32"
        height="30"
        fill={dark_skin}
        style.translate="0 {mood.lid_drop}px"
      />
    </g>
    <circle r="16" fill="none" stroke="#d9a52c" stroke-width="3"/>
    <path
      class="brow"
      d="M-14-20h28"
      stroke="#b5532a"
      stroke-width="8"
      style.rotate="{-side * mood.brow_tilt}deg"
    />
  </g>
}

view Cap() {
  <g transform="rotate(-4 0 70)">
    <path d="M-50 68l-14-26q64-30 128 0l-14 26z" fill={coat}/>
    <path d="M-51 60h102v12h-102z" fill="#a8321f"/>
    <path d="M-56 71h112q-56 20-112 0z" fill="#1f2740"/>
    <circle cy="48" r="10" fill="#f2bd3c"/>
    <path d="M-4.5 44h9m-4.5 0v9" stroke="#7a5229" stroke-width="2.5"/>
  </g>
}
