// The picture for a scene: one or two cameos, and whatever passes between them.
import ../art/belongings { Belonging }
import ../art/heads { Cameo }
import ../art/looks { Look, look_of, your_look }
import ../rules/ball { Item }
import ../rules/guests { Guest }
import ../rules/occasion { Occasion }
import ../rules/programme { news_of }
import ../rules/scenes { Scene }

type Token = nothing | belonging(Item) | rumour | heart | offence

data Tableau { left: Look, right: Look?, token: Token }

fn two(left: Guest, right: Guest, occasion: Occasion, token: Token) -> Tableau {
  Tableau { left: look_of(left, occasion), right: look_of(right, occasion), token }
}

fn tableau_for(scene: Scene) -> Tableau {
  occasion = scene.ball.occasion()
  you = your_look(occasion)
  match scene.event {
    :arrived if scene.ball.confidant() is some(confidant) => Tableau {
      left: you,
      right: look_of(confidant, occasion),
      token: :nothing,
    }
    :arrived => Tableau { left: you, right: none, token: :belonging(:handkerchief) }
    :departed => Tableau { left: you, right: none, token: :nothing }
    :began(dance) => match news_of(occasion, dance) {
      :no_news => two(:lady_pounce, :dither, occasion, :nothing)
      :introduced(a, b) | :seen_together(a, b) => two(a, b, occasion, :nothing)
      :quarrelled(a, b) => two(a, b, occasion, :offence)
    }
    :found(item, holder) | :kept(item, holder) => Tableau {
      left: look_of(holder, occasion),
      right: none,
      token: :belonging(item),
    }
    :passed(item, from, to) => two(from, to, occasion, :belonging(item))
    :returned(item, bearer, _) => Tableau {
      left: look_of(bearer, occasion),
      right: you,
      token: :belonging(item),
    }
    :talked_of(a, b) => two(a, b, occasion, :rumour)
    :matched(a, b) => two(a, b, occasion, :heart)
    :quarrelled(a, b) => two(a, b, occasion, :offence)
    :reconciled(a, b) => two(a, b, occasion, :nothing)
  }
}

pub view Vignette(scene: Scene) {
  live tableau = tableau_for(scene)

  // People who have quarrelled turn their backs.
  live facing = if @tableau.token == :offence { -1 } else { 1 }

  <svg class="vignette" viewBox="-96 -52 192 112" aria-hidden="true">
    if @tableau.right is some(right) {
      <g transform="translate(-54 0) scale({@facing} 1)"><Cameo look={@tableau.left}/></g>
      <g transform="translate(54 0) scale({-@facing} 1)"><Cameo look={right}/></g>
      <g transform="translate(0 28)"><Emblem token={@tableau.token}/></g>
    } else {
      <g transform="translate(-16 0)"><Cameo look={@tableau.left}/></g>
      <g transform="translate(40 28)"><Emblem token={@tableau.token}/></g>
    }
  </svg>
}

view Emblem(token: Token) {
  <g class="emblem">
    match token {
      :nothing => {}
      :belonging(item) => <Belonging item={item}/>
      :rumour | :heart => <path
        class="heart"
        class.full={token == :heart}
        d="M0 14C-28 -4 -11 -22 0 -8C11 -22 28 -4 0 14Z"
      />
      :offence => <path class="cross" d="M-8 -8L8 8M8 -8L-8 8"/>
    }
  </g>
}
