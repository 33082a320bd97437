// The furniture of each room, with the origin at the room's top left corner.
import ../rules/occasion { Occasion }
import ../rules/programme { Room }

pub const room_height = 212
pub const floor_level = 180

pub view Scenery(room: Room, width: Int, occasion: Occasion) {
  <g class="scenery-{room.name}" class.by-lantern={occasion == :masquerade}>
    <rect class="wall" width={width} height={floor_level}/>
    if room != :terrace {
      <rect class="plaster" y="138" width={width} height="42" opacity="0.55"/>
      <path class="moulding" d="M0 138H{width}M0 2H{width}"/>
    }
    match room {
      :card_room => <CardRoom/>
      :ballroom => <Ballroom/>
      :tea_room => <TeaRoom/>
      :orangery => <Orangery/>
      :pump_room => <PumpRoom/>
      :terrace => <Terrace/>
    }
    if occasion == :masquerade { <Festoon width={width}/> }
    <rect class="floor" y={floor_level} width={width} height={room_height - floor_level}/>
  </g>
}

// A string of paper lanterns, which starts clear of the room's name.
view Festoon(width: Int) {
  <rect class="dusk" width={width} height={floor_level}/>
  for at in 0..(width - 102) / 38 {
    <g class="lantern-{at % 3}" transform="translate({121 + 38 * at} 0)">
      <path class="cord" d="M-19 3Q0 21 19 3M0 12V17"/>
      <circle class="halo" cy="25" r="16"/>
      <ellipse class="lantern" cy="25" rx="7.5" ry="9"/>
    </g>
  }
}

view CardRoom() {
  <g transform="translate(196 16)">
    <rect class="picture" width="72" height="44"/>
    <path class="water" d="M2 34Q12 29 20 34T38 34T56 34T70 33V42H2Z"/>
    <path class="wood" d="M20 29H54L48 36H25Z"/>
    <path class="plaster" d="M35 6V27H21ZM38 9Q52 18 50 27H38Z"/>
  </g>
  <path class="wood" d="M196 146H282V152H276L274 182H271L269 152H209L207 182H204L202 152H196Z"/>
  <rect class="foliage" x="194" y="142" width="90" height="5" rx="2"/>
  <path
    class="moulding"
    d="M222 141L228 129L234 141L240 129L246 141M227 128H241M229 127L234 116L239 127"
  />
  <Candle x={268} y={142}/>
  <Sconce x={70}/>
  <Sconce x={144}/>
}

view Ballroom() {
  for x in [70, 298] { <Window x={x}/> }
  <g transform="translate(184 0)">
    <circle class="glow" cy="36" r="34"/>
    <path class="brass" d="M0 3V52M-38 38Q-24 62 0 44Q24 62 38 38M-18 34Q-12 50 0 40Q12 50 18 34"/>
    <path class="crystal" d="M-38 42Q-20 70 0 54Q20 70 38 42M0 54V66"/>
    for x in [-38, 38] { <Candle x={x} y={38}/> }
    for x in [-18, 18] { <Candle x={x} y={34}/> }
  </g>
}

view TeaRoom() {
  <path class="stripes" d="M0 70H292"/>
  <Window x={144}/>
  <Sconce x={70}/>
  <Sconce x={218}/>
  <path
    class="plaster"
    d="M204 142H286L289 174Q278 180 267 174Q256 180 245 174Q234 180 223 174Q212 180 201 174Z"
  />
  <path
    class="gilt"
    d="M210 142L216 135C202 126 206 114 214 111L218 103L222 111C230 114 234 126 220 135L226 142Z"
  />
  <path class="drape" d="M256 142V134H260V126H276V134H280V142Z"/>
}

view Orangery() {
  for x in [54, 146, 238] {
    <g transform="translate({x} 0)">
      <path class="pane" d="M-36 136V66A36 34 0 0 1 36 66V136Z"/>
      <path class="moulding" d="M-12 136V66L-22 40M12 136V66L22 40M-36 66H36M-36 100H36"/>
    </g>
  }
  for x in [140, 256] { <OrangeTree x={x}/> }
}

view OrangeTree(x: Int) {
  <g transform="translate({x} 0)">
    <path class="wood" d="M-2 160V100H2V160H14L11 182H-11L-14 160Z"/>
    <circle class="foliage" cy="92" r="26"/>
    for i, spot in [(-13, 84), (4, 76), (15, 92), (-2, 96), (-12, 105), (8, 108)] key i {
      <circle fill="#f5a031" cx={spot.0} cy={spot.1} r="3.5"/>
    }
  </g>
}

view PumpRoom() {
  <g transform="translate(290 0)">
    <path class="niche" d="M-40 180V66A40 40 0 0 1 40 66V180Z"/>
    <path class="spray" d="M0 92C-4 50 -24 60 -24 132M0 92C4 50 24 60 24 132"/>
    <path
      class="plaster"
      d="M-16 180L-6 168V152Q-30 148 -33 132H-4V118Q-16 108 -6 92H6Q16 108 4 118V132H33Q30 148 6 152V168L16 180Z"
    />
  </g>
  <text class="motto" x="290" y="18">"IT CANNOT MAKE YOU WORSE"</text>
  for x in [70, 144, 218] { <Sconce x={x}/> }
}

view Terrace() {
  <circle class="glow" cx="226" cy="46" r="30"/>
  <circle class="plaster" cx="226" cy="46" r="18"/>
  <path class="stars" d="M30 52h0M72 40h0M128 20h0M150 54h0M176 28h0M262 88h0M206 92h0M64 84h0"/>
  <path fill="#5d7aa6" d="M0 130Q60 100 130 126T292 112V180H0Z"/>
  <path fill="#5d7aa6" d="M232 132V112H238L243 90L248 112V118H262V132Z"/>
  for x in 10..280 by 16 {
    <path class="stone" d="M{x} 148h5q-2 8 2 18q1 6 -2 14h-5q-3 -8 -2 -14q4 -10 2 -18Z"/>
  }
  <path class="stone" d="M0 143H292V149H0ZM274 0H292V180H274V172H279V8H274Z"/>
}

view Window(x: Int) {
  <g transform="translate({x} 0)">
    <path class="pane" d="M-22 134V38H22V134Z"/>
    <path class="moulding" d="M0 38V134M-22 70H22M-22 102H22"/>
    <path
      class="drape"
      d="M-31 34H31V136H21Q22 110 25 96Q10 70 0 42Q-10 70 -25 96Q-22 110 -21 136H-31Z"
    />
    <path class="brass" d="M-34 34H34"/>
  </g>
}

view Sconce(x: Int) {
  <path class="brass" d="M{x - 8} 60q8 12 16 0M{x} 56v16"/>
  <Candle x={x - 8} y={60}/>
  <Candle x={x + 8} y={60}/>
}

view Candle(x: Int, y: Int) {
  <g transform="translate({x} {y})">
    <circle class="glow" cy="-15" r="10"/>
    <rect class="plaster" x="-1.5" y="-11" width="3" height="11"/>
    <path fill="#f59d1f" d="M0 -20Q5 -12 0 -11Q-5 -12 0 -20Z"/>
  </g>
}
