// A mask, drawn over a head that faces right with its middle at the origin.
import ./looks { Mask, Ornament }

pub view Domino(mask: Mask) {
  <g class="mask" style.color={mask.colour}>
    <path class="string" d="M-2 -3L-17 -6"/>
    <path
      class="silk"
      d="M-7 -12Q3 -6 15.5 -9Q16.5 -3 19.5 2.5Q15 3 12 6.5Q2 9 -2 1Q-6 -4 -7 -12Z"
    />
    if mask.ornament != :blindfold {
      <path class="eyehole" d="M3.5 -2.5Q9 -6.5 13.5 -1.5Q8 2.5 3.5 -2.5Z"/>
    }
    <Trimming ornament={mask.ornament}/>
  </g>
}

view Trimming(ornament: Ornament) {
  match ornament {
    :no_ornament => {}
    :ruff => <path
      class="ivory"
      d="M-8 26L-24 24L-19 19L-28 13L-20 11L-26 2L-18 5L-17 -2L-12 9Q-7 17 -8 26Z"
    />
    :lappets => <g>
      <path class="silk" d="M-4 -17Q-22 -18 -25 6L-20 26H-7Q-3 6 -4 -17Z"/>
      <path class="stripe" d="M-19 -8L-5 -6M-23 2L-5 3M-22 11H-6M-20 20H-7"/>
    </g>
    :crescent => <path class="silk" d="M11 -31A11 11 0 1 0 28 -24A9.5 9.5 0 0 1 11 -31Z"/>
    :trident => <path class="prongs" d="M27 22V-6M22 -4V2Q27 8 32 2V-4"/>
    :blindfold => <path class="silk" d="M-3 -8L-21 -7L-29 -13L-26 -4L-30 5L-20 -1L-2 1Z"/>
    :kerchief => <path class="silk" d="M-9 7Q4 12 19 7Q18 19 12 27Q3 16 -9 11L-18 16L-15 8Z"/>
    :posy => <g>
      <path class="petals" d="M-7 -15h0M-2 -12h0M-4 -6h0M-10 -6h0M-12 -12h0"/>
      <circle class="gold" cx="-7" cy="-10" r="2.4"/>
    </g>
    :teeth => <g>
      <path class="silk" d="M3 6L17 7L16 15L5 15Z"/>
      <path class="seams" d="M4 11H16.5M7.5 7V15M10.5 7V15M13.5 7V15"/>
    </g>
    :shroud => <path
      class="silk"
      opacity="0.55"
      d="M-1 -20Q16 -24 19 -6L24 24L18 20L13 27L8 21L1 27Q-5 4 -1 -20Z"
    />
    :horns => <path
      class="silk"
      d="M8 -18Q21 -21 19 -36Q15 -27 5 -25ZM-11 -21Q-25 -23 -21 -37Q-17 -28 -8 -28Z"
    />
    :stars => <path
      class="gold"
      d="M-11 -20l1.5 4.5l4.5 1.5l-4.5 1.5l-1.5 4.5l-1.5 -4.5l-4.5 -1.5l4.5 -1.5ZM5 -24l1.2 3.3l3.3 1.2l-3.3 1.2l-1.2 3.3l-1.2 -3.3l-3.3 -1.2l3.3 -1.2ZM-15 -2l1.2 3.3l3.3 1.2l-3.3 1.2l-1.2 3.3l-1.2 -3.3l-3.3 -1.2l3.3 -1.2Z"
    />
    :spines => <path
      class="silk"
      d="M-4 -23L-10 -35L-15 -24L-26 -29L-24 -18L-34 -15L-27 -8L-32 1L-24 -1Q-28 -20 -4 -23Z"
    />
    :asp => <path class="serpent" d="M-14 -13Q0 -21 11 -15Q18 -17 14 -23Q12 -30 20 -29"/>
    :bells => <g>
      <path
        class="silk"
        d="M-16 -17Q-22 -27 -28 -22Q-24 -37 -8 -27Q-8 -36 0 -39Q-1 -31 4 -27Q17 -36 24 -25Q15 -26 13 -16Q-2 -23 -16 -17Z"
      />
      for i, bell in [(-28, -20), (1, -39), (24, -23)] key i {
        <circle class="gold" cx={bell.0} cy={bell.1} r="2.8"/>
      }
    </g>
  }
}
