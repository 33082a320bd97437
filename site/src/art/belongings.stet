// Your three belongings, each about 40 units across with its middle at the origin.
import ../rules/ball { Item }

pub view Belonging(item: Item) {
  match item {
    :handkerchief => <g transform="rotate(32)" stroke-linecap="round" stroke-linejoin="round">
      <path d={hem} fill="none" stroke="#8fa3c8" stroke-width="6.4" stroke-dasharray="0 4.5"/>
      <path d={hem} fill="white" stroke="white" stroke-width="4.6" stroke-dasharray="0 4.5"/>
      <path d={hem} fill="none" stroke="#8fa3c8" transform="scale(0.8)"/>
      <circle cx="4" cy="4" r="2.2" fill="#b8325a"/>
      <path d="M2 2L-3 0M2 2L0 -3" stroke="#37733f" stroke-width="1.2"/>
    </g>
    :fan => <g stroke="#7c2440" stroke-width="0.8" stroke-linejoin="round">
      <path d="M0 13L-22 -3A27 27 0 0 1 22 -3Z" fill="#e77f9c"/>
      <path d="M0 13L-10 5.7A12.4 12.4 0 0 1 10 5.7Z" fill="#fff3d6"/>
      <path d="M-20 -3A25.5 25.5 0 0 1 20 -3" fill="none" stroke="#f6dc9a" stroke-width="2"/>
      <path d="M0 13L-15 -9.6M0 13L-5 -13.8M0 13L5 -13.8M0 13L15 -9.6"/>
      <path d="M0 13L-2 20H2Z" fill="#cf9f35"/>
    </g>
    :book => <g transform="rotate(-10)" stroke="#17382f" stroke-width="0.8">
      <rect x="-11" y="-14" width="25" height="31" rx="2" fill="#fff3d6"/>
      <rect x="-13" y="-17" width="25" height="31" rx="2" fill="#2f6b58"/>
      <path d="M-8 -17V14"/>
      <path d="M-4 -12H8V9H-4ZM-1 -5H5M-1 -1H5" fill="none" stroke="#e8c35e" stroke-width="1.2"/>
      <path d="M4 14V21L6 19L8 21V14Z" fill="#b8325a" stroke="none"/>
    </g>
  }
}

const hem = "M-13 -13Q0 -10 13 -13Q10 0 13 13Q0 16 -13 13Q-10 0 -13 -13Z"
