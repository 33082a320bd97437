// Profiles in the manner of cut-paper silhouettes. A head faces right, and is about 40 units wide
// with its middle at the origin.
import ./looks { Headdress, Look }
import ./masks { Domino }

const skull = "M-7 30C-6 22 -7 17 -11 12C-20 4 -20 -12 -10 -18C-2 -23 11 -20 14 -11Q15.5 -6 14.8 -3"
const lips = "L16.8 9.6L15 11L16.2 12.6L14.6 14.4"

pub view Head(look: Look) {
  <g style.color={look.colour}>
    <path class="ink" d="{skull}{look.nose.outline}{lips}{look.chin.outline}L6.5 30Z"/>
    <path class="eye" d="M7.5 -1.5Q10 0.3 12.3 -1.5"/>
    <Hair headdress={look.headdress}/>
    if look.mask is some(mask) { <Domino mask={mask}/> }
  </g>
}

// A head and shoulders in an oval frame, 72 units by 90. The variable --frame colours the frame.
pub view Cameo(look: Look) {
  <g style.color={look.colour}>
    <ellipse class="mount" rx="36" ry="45"/>
    <Head look={look}/>
    <path class="cloth" d="M-24 33.5Q-18 27 -7 26Q0 31 6.5 28Q16 29 21 36.5A36 45 0 0 1 -24 33.5Z"/>
    if look.build.wears_gown {
      <path class="pearls" d="M-6 23.5Q0 28 6 25.5"/>
    } else {
      <path class="linen" d="M-7 20L7 23L13 29L9 31L12 39L2 31L-8 27Z"/>
    }
    <ellipse class="frame" rx="36" ry="45"/>
  </g>
}

// A cameo that can stand among text.
pub view Portrait(look: Look) {
  <svg class="portrait" viewBox="-40 -49 80 98" aria-hidden="true"><Cameo look={look}/></svg>
}

view Hair(headdress: Headdress) {
  match headdress {
    :plumes => <g>
      <path class="curls" d="M-17 6Q-24 -14 -6 -20Q6 -23 12 -16"/>
      <path
        class="cloth"
        d="M2 -21C-4 -38 -20 -40 -26 -26C-16 -32 -8 -28 2 -21C-6 -34 -6 -44 3 -43C10 -40 7 -30 2 -21C8 -36 20 -38 22 -28C14 -31 8 -27 2 -21Z"
      />
      <path class="pearls" d="M-17 -6Q-4 -20 12 -16"/>
    </g>
    :turban => <g>
      <path class="cloth" d="M-17 7C-32 -6 -24 -30 -4 -29C12 -30 20 -20 15 -11C2 -12 -8 -4 -17 7Z"/>
      <path class="braid" d="M-21 -4Q-10 -20 13 -19M-21 -15Q-12 -25 4 -26"/>
      <path class="ink" d="M11 -20C8 -34 0 -42 -11 -39C-2 -36 5 -30 11 -20Z"/>
    </g>
    :cap => <g>
      <path class="linen" d="M-10 14C-30 8 -30 -24 -6 -26Q8 -27 14 -15C0 -14 -5 0 -10 14Z"/>
      <path class="ribbon" d="M-15 10Q-12 -14 7 -21M-15 10L-22 21M-15 10L-14 22"/>
      <path class="pearls" d="M-9 13C-4 0 0 -13 14 -14"/>
    </g>
    :veil => <g>
      <path class="curls" d="M-14 -18Q-2 -26 12 -15"/>
      <path
        class="cloth"
        opacity="0.85"
        d="M4 -25C-22 -34 -28 -6 -28 24Q-20 20 -12 24C-14 4 -10 -14 4 -25Z"
      />
    </g>
    :ringlets => <g>
      <path class="curls" d="M12 -15Q0 -24 -12 -22Q-26 -22 -22 -6L-22 16M-16 4L-15 18"/>
      <path class="cloth" d="M-9 -23L-22 -32L-22 -18ZM-9 -23L-3 -36L4 -26Z"/>
    </g>
    :bonnet => <g>
      <path class="straw" d="M-10 12L-27 -3Q-30 -18 -16 -24L-3 -22Q12 -33 25 -20Q4 -14 -3 12Z"/>
      <path class="ribbon" d="M-3 -22Q-11 -6 -7 10L5 22L10 29"/>
    </g>
    :bun => <g>
      <circle class="ink" cx="-21" cy="-7" r="8"/>
      <path class="ribbon" d="M-15 -15Q-14 -6 -18 2L-23 13"/>
    </g>
    :tiara => <g>
      <circle class="ink" cx="-16" cy="-20" r="9"/>
      <path class="curls" d="M12 -14Q2 -22 -8 -19M-23 -14L-22 0"/>
      <path class="pearls" d="M-19 -8Q-8 -12 -6 -23"/>
      <path class="linen" d="M-5 -22C6 -38 -6 -46 -18 -36C-10 -36 -6 -31 -5 -22Z"/>
    </g>
    :quiff => <path
      class="ink"
      d="M-18 2C-26 -16 -12 -26 0 -24C4 -33 16 -35 21 -28C14 -29 13 -25 19 -21Q16 -14 10 -12Z"
    />
    :bicorne => <g>
      <path class="cloth" d="M-32 -8Q-18 -16 -14 -27Q0 -42 13 -27Q18 -17 31 -11Q0 -14 -32 -8Z"/>
      <path class="braid" d="M-30 -9Q-18 -16 -14 -27Q0 -42 13 -27Q18 -17 29 -12M0 -14V-26"/>
      <path class="ink" d="M-15 6L-25 18L-20 20L-11 10Z"/>
    </g>
    :shako => <g>
      <path class="ink" d="M-18 -8L-21 -32L13 -35L14 -14L24 -9Z"/>
      <path class="braid" d="M-19 -27Q-3 -14 12 -29M-17 -10L13 -13"/>
      <ellipse class="cloth" cx="9" cy="-36" rx="4" ry="6"/>
    </g>
    :bald => <g>
      <path class="linen" d="M-4 -6Q-12 -12 -20 -9Q-25 -2 -20 3Q-21 11 -12 12Q-4 8 -4 -6Z"/>
      <path class="braid" d="M-3 -3H7A4.5 4.5 0 1 0 7 -3.1"/>
    </g>
    :parsons_hat => <path
      class="cloth"
      d="M-29 -8Q-24 -14 -17 -15C-18 -34 12 -36 13 -18Q22 -19 28 -15Q0 -10 -29 -8Z"
    />
    :mane => <path
      class="ink"
      d="M21 -10Q20 -19 14 -21L18 -26Q8 -24 4 -30Q-2 -25 -12 -29L-12 -24Q-20 -24 -27 -17L-22 -14Q-28 -6 -29 3L-23 1Q-22 12 -27 18Q-14 21 -6 12Z"
    />
    :wig => <g>
      <path
        class="linen"
        d="M14 -13C14 -28 -12 -30 -20 -14Q-24 0 -17 9L-25 24L-19 25L-11 11Q0 10 -1 -4Q4 -13 14 -13Z"
      />
      <path
        class="linen"
        d="M-14 -6H-2A3 3 0 0 1 -2 0H-14A3 3 0 0 1 -14 -6M-14 1H-2A3 3 0 0 1 -2 7H-14A3 3 0 0 1 -14 1"
      />
      <path class="ribbon" d="M-23 11L-13 16"/>
    </g>
  }
}
