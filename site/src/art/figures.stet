// Full-length figures. Each faces right, and is about 125 units tall with its feet at the origin.
import ./heads { Head }
import ./looks { Look }

pub view Figure(look: Look) {
  <g style.color={look.colour}>
    <ellipse class="shadow" rx="24" ry="3.5"/>
    <g transform="translate(0 -100) scale(0.66)"><Head look={look}/></g>
    <g transform="scale({look.build.girth} 1)">
      if look.build.wears_gown { <Gown/> } else { <Tailcoat/> }
    </g>
  </g>
}

view Gown() {
  <path class="ink" d="M-4.5 -85L-8 -78H9L4 -84Z"/>
  <path
    class="cloth"
    d="M-7 -80Q-10 -74 -7 -67C-12 -48 -16 -20 -25 0Q-3 3 17 0C15 -25 12 -50 8 -67Q13 -73 8 -79Q0 -76 -7 -80Z"
  />
  <path class="fold" d="M-4 -62Q-8 -35 -13 -12M3 -55Q3 -32 2 -11"/>
  <path class="trimming" d="M-7 -66.5H8M-22 -6Q-3 -3 16 -6"/>
  <path class="glove" d="M-1 -72L-1 -58L12 -55"/>
  <circle class="cloth" cx="-1" cy="-75" r="5"/>
}

view Tailcoat() {
  <path class="breeches" d="M-8 -54H9L8 -24H2L0.5 -40L-2 -24H-8Z"/>
  <path class="ink" d="M-8.5 -26H-1.5L-3 -4L2 0H-8ZM1.5 -26H8.5L7 -4L15 0H2.5Z"/>
  <path class="waistcoat" d="M0 -82H6Q14 -66 9 -50H-4Z"/>
  <path class="cloth" d="M-6 -87Q-13 -76 -9 -58Q-15 -42 -18 -24Q-6 -28 -2 -56L8 -58Q8 -72 1 -83Z"/>
  <path class="breeches" d="M-4 -87L5 -85L10 -79L7 -78L9 -72L2 -79Z"/>
  <path class="glove" d="M10 -57L15 -56"/>
  <path class="cloth" d="M-6 -77Q-2 -83 1 -77L1 -62L11 -60L10 -54L-5 -56Z"/>
}
