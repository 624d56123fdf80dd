// The valley, from the sky at the back to the bridge at the front. It's 1000 wide and 360 high.
// `hour` runs from 0 at the first crossing to 1 after the last.
import math { pi }

const stars = [
  (60, 40), (140, 95), (215, 28), (330, 60), (400, 22), (590, 30), (660, 78), (680, 24), (790, 60),
  (860, 18), (965, 52),
]

// Each fir is given by where its foot stands, and its size.
const far_firs = [
  (18, 226, 0.9), (52, 218, 1.15), (88, 220, 0.8), (215, 232, 0.7), (244, 238, 0.55),
  (690, 232, 0.6), (722, 226, 0.85), (840, 214, 0.75), (985, 222, 1.0),
]

pub fn dusk(hour: F64) -> F64 { ((hour - 0.4) / 0.35).clamp(0.0, 1.0) }

pub fn night(hour: F64) -> F64 { ((hour - 0.75) / 0.25).clamp(0.0, 1.0) }

pub view Sky(hour: F64) {
  live sun_angle = pi * (0.33 + 0.75 * hour)

  <defs>
    <Gradient id="day" top="#7fbfdc" bottom="#e6f1d8"/>
    <Gradient id="dusk" top="#7a6aa8" bottom="#ffc078"/>
    <Gradient id="night" top="#141c45" bottom="#5b4a82"/>
  </defs>
  <rect width="1000" height="260" fill="url(#day)"/>
  <rect class="fades" width="1000" height="260" fill="url(#dusk)" style.opacity={dusk(hour)}/>
  <g class="fades" style.opacity={night(hour)}>
    <rect width="1000" height="260" fill="url(#night)"/>
    for at, (x, y) in stars key at {
      <circle cx={x} cy={y} r={1.0 + F64(at % 3) / 2.0} fill="#fff6d6"/>
    }
    <path d="M718 26a22 22 0 1 0 20 32a19 19 0 0 1-20-32z" fill="#fff2c2"/>
  </g>
  <g
    class="sun"
    style.translate="{790.0 - 130.0 * @sun_angle.cos()}px {200.0 - 160.0 * @sun_angle.sin()}px"
  >
    <circle r="38" fill="#fff3b8" opacity="0.35"/>
    <circle r="24" fill="#ffe27a"/>
  </g>
  <g class="fades" fill="#fff" style.opacity={0.85 - 0.7 * night(hour)}>
    <path class="cloud" d="M730 74q2-16 20-15q6-18 26-12q16-8 27 9q20-1 21 18z"/>
    <path class="cloud slow" d="M250 120q2-12 15-11q7-15 23-8q14-4 19 8q14 0 15 11z"/>
  </g>
}

view Gradient(id: HtmlName, top: Literal, bottom: Literal) {
  <linearGradient id={id} x2="0" y2="1">
    <stop offset="0" stop-color={top}/>
    <stop offset="1" stop-color={bottom}/>
  </linearGradient>
}

pub view Hills() {
  <path
    d="M0 170l70-62l62 48l64-38l120 84l80-50l110 56l150-72l70 42l104-86l96 74l74-34V300H0z"
    fill="#8ea6bd"
  />
  <path
    d="M70 108l-27 24l19-3l10 11l11-12l17 3zM830 92l-37 31l23-4l13 14l13-15l24 2zM656 136l-29 14l20 2l11 8l8-9l11-2z"
    fill="#f4f7f8"
  />
  <path d="M0 214q90-22 200 14t300 18t230-26t270-8V330H0z" fill="#6c9c70"/>
  for at, (x, y, size) in far_firs key at {
    <path
      transform="translate({x} {y}) scale({size})"
      d="M0-58l13 24h-6l12 19h-7l12 19H-24l12-19h-7l12-19h-6z"
      fill="#35664a"
    />
  }
  <path d="M0 250q250-10 500 22t500-22V360H0z" fill="#4e8157"/>
  <rect y="308" width="1000" height="52" fill="#4a93b0"/>
}

pub view Ripples() {
  <rect y="340" width="1000" height="20" fill="#4a93b0"/>
  <path
    class="ripples"
    d="M270 348h34m40 6h26m36-9h44m34 9h40m30-8h30m34 7h40m22-7h26"
    stroke="#bfe3ea"
    stroke-width="2.5"
    stroke-linecap="round"
  />
}

pub view Bridge() {
  <path d="M205 256Q490 186 775 256L735 346H628A138 92 0 0 0 352 346H245z" fill="#a59d8f"/>
  <path d="M343 346A147 101 0 0 1 637 346" fill="none" stroke="#6f685d" stroke-width="19"/>
  <path
    d="M343 346A147 101 0 0 1 637 346"
    fill="none"
    stroke="#c3bbab"
    stroke-width="16"
    stroke-dasharray="23 2.5"
  />
  <path
    d="M262 272h24m14 18h22m-44 20h26m-6 20h18m4-68h26m18-8h16M694 272h24m-56 20h26m-6 20h26m-40 18h18m-52-68h26m-58-10h16"
    stroke="#8b8376"
    stroke-width="9"
    stroke-linecap="round"
  />
  <path d="M205 258Q490 188 775 258" fill="none" stroke="#6f685d" stroke-width="13"/>
  <path
    d="M205 256Q490 186 775 256"
    fill="none"
    stroke="#d6cebd"
    stroke-width="11"
    stroke-dasharray="34 2"
  />
  <path
    d="M318 246q4 22 9 8q4 20 9 2q4 8 8-15zM648 242q3 18 8 8q4 24 9 5q4 10 8-8z"
    fill="#5d8f45"
  />
}

pub view Banks() {
  <path
    d="M0 256H226q26 30 34 62q14 24 30 42H0zM1000 256H754q-26 30-34 62q-14 24-30 42H1000z"
    fill="#77573a"
  />
  <path
    d="M0 246q120-4 226 4q14 12 18 32q-16 14-34 8q-22 22-52 12q-30 22-66 12q-44 20-92 8zM1000 246q-130-4-246 4q-14 12-18 32q16 14 34 8q22 22 52 12q30 22 66 12q54 20 112 8z"
    fill="#7fb356"
  />
  <path
    d="M40 346q4-14 20-12t18 12zM190 336q4-12 16-10t14 10zM790 342q4-14 20-12t18 12zM920 350q3-9 13-8t12 8z"
    fill="#9a8f80"
  />
  <path
    d="M34 282h0m52 12h0m38-18h0m66 2h0M776 274h0m60 14h0m104 10h0m34-20h0"
    stroke="#fff6d6"
    stroke-width="6"
    stroke-linecap="round"
  />
}
