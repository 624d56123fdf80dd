// What the troll has to show for the day: his tower of signs and his heap of coins.

const planks_in_a_column = 10
const coins_in_a_stack = 10

// The second column goes up once the first is full.
pub view Signpost(planks: Int, has_magpie: Bool) {
  live height = 40 + 17 * min(planks, planks_in_a_column)

  <g transform="translate(905 262)">
    <path d="M-3 0h6v-{@height}h-6z" fill="#5b3b1f"/>
    <g class="perch" class.flown={not has_magpie} style.translate="0 {-@height}px">
      <MagpieFigure/>
    </g>
    if planks > planks_in_a_column {
      <path d="M51 0h6v-{40 + 17 * (planks - planks_in_a_column)}h-6z" fill="#5b3b1f"/>
    }
    for at in 0..planks {
      x = 54 * (at / planks_in_a_column) + at * 7 % 11 - 5
      y = -36 - 17 * (at % planks_in_a_column)
      <g transform="translate({x} {y}) rotate({at * 5 % 13 - 6})">
        <g class="plank" class.newest={at == planks - 1}>
          <rect
            x="-27"
            y="-7"
            width="54"
            height="14"
            rx="2"
            fill={if at % 2 == 0 { "#dcb77c" } else { "#c99c5e" }}
            stroke="#7a5229"
          />
          <path
            d="M-20 0h{9 + at * 3 % 8}m4 0h{8 + at % 5}"
            stroke="#5b3b1f"
            stroke-width="2"
            stroke-linecap="round"
          />
          <circle cx="19" r="3" fill="#a8321f"/>
        </g>
      </g>
    }
  </g>
}

view MagpieFigure() {
  <g class="bird">
    <path d="M-2 0v-7m5 7v-7" stroke="#2b2118" stroke-width="1.5"/>
    <path d="M6-14l28-6l-1 6l-25 7z" fill="#1f4a5e"/>
    <path d="M-15-23a6 6 0 0 1 11-3q3 6 15 11q0 10-12 9q-12-2-14-17z" fill="#1b1f2b"/>
    <path d="M-9-14q7 0 15 6q-10 5-15-6zM-4-20q6 1 9 5q-7 0-9-5z" fill="#fff"/>
    <path d="M-14-25l-8 3l8 2z" fill="#3a3f4d"/>
    <circle cx="-10" cy="-24" r="1.2" fill="#fff"/>
  </g>
}

// The coins that were just paid, which arc from the goat to the troll's palm.
pub view Payment(coins: Int, is_from_east: Bool) {
  <g class="payment" class.from-east={is_from_east}>
    for at in 0..coins {
      <circle
        r="6"
        fill="#f2bd3c"
        stroke="#a86f12"
        stroke-width="1.5"
        style.animation-delay="{at * 60}ms"
      />
    }
  </g>
}

// Every coin that he has taken is drawn.
pub view Hoard(coins: Int) {
  <g transform="translate(490 336)">
    <path d="M-96 8q4-12 26-12H70q22 0 26 12z" fill="#6f685d"/>
    for at in 0..coins {
      stack = at / coins_in_a_stack

      // The stacks spread out from the middle, to the right and the left by turns.
      x = (if stack % 2 == 0 { 1 } else { -1 }) * (8 + 16 * (stack / 2)) + at * 5 % 3 - 1
      <rect
        class="hoarded"
        x={x - 7}
        y={-8 - 4 * (at % coins_in_a_stack)}
        width="14"
        height="4"
        rx="2"
        fill="#f2bd3c"
        stroke="#a86f12"
        stroke-width="0.8"
      />
    }
  </g>
}
