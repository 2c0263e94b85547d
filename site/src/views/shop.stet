// Glass, mirrors, lamps and smaller fittings for sale.
import icons { Icon }
import ../game
import ../money { money }
import ../rules/booth { Pin, Ware, most_shards }
import ../rules/glass { Color, Cut, Glass }
import ../rules/optics { Lamp, Mirrors }
import ../trade
import ./swatches { MirrorsIcon, ShardIcon }

var cut = Cut.petal

pub view Shop() {
  <div class="shop">
    <GlassShelf/>
    <section>
      <h3>"Mirrors " <small>"More reflections of a smaller wedge"</small></h3>
      <div class="shelf mirrors">
        for mirrors in Mirrors.all { <MirrorsTile mirrors={mirrors}/> }
      </div>
    </section>
    <section>
      <h3>"Lamps " <small>"Piles too deep for yours turn to mud"</small></h3>
      <div class="shelf lamps">
        for lamp in Lamp.all { <LampTile lamp={lamp}/> }
      </div>
    </section>
    <Sundry ware={:jar} name="a tip jar" title="Tip jar" pitch="Viewers round up to the next 5¢">
      <Icon name={icons.coins}/>
    </Sundry>
    // Each pin has a button of its own, so that a double click doesn't buy both.
    for pin in Pin.all {
      <Sundry
        ware={:pin(pin)}
        name="a {pin.name} pin"
        title="A {pin.name} pin"
        pitch="Holds another shard still"
      >
        <Icon name={icons.pin}/>
      </Sundry>
    }
    <Sundry
      ware={:clockwork}
      name="a clockwork crank"
      title="Clockwork crank"
      pitch="Turns the tube for you"
    >
      <Icon name={icons.cog}/>
    </Sundry>
  </div>
}

view GlassShelf() {
  live owned = game.booth.shards.size

  <section>
    <h3>
      "Glass "
      <small>
        if @owned < most_shards {
          "You own {@owned}, and have room for {most_shards - @owned} more"
        } else {
          "No room. Sell a shard first"
        }
      </small>
    </h3>
    <div class="segmented cuts" role="group" aria-label="Cut">
      for choice in Cut.all {
        <button aria-pressed={choice == @cut} on.click={@cut = choice}>{choice.name}</button>
      }
    </div>
    <div class="shelf glass">
      for color in Color.all {
        glass = Glass { color, cut: @cut }
        <ForSale ware={:glass(glass)} name={glass.label()}>
          <ShardIcon glass={glass}/>
          <b>{color.label}</b>
          <small>"Pays {color.appeal} · depth {color.depth}"</small>
        </ForSale>
      }
    </div>
  </section>
}

// The one button buys these mirrors, and after that it fits them.
view MirrorsTile(mirrors: Mirrors) {
  name = "{mirrors.sectors} reflections"
  is_fitted = game.booth.mirrors == mirrors

  if game.booth.owned_mirrors.has(mirrors) {
    <button
      class="plain tile"
      aria-label="Fit {name}"
      aria-pressed={is_fitted}
      on.click={trade.fit_mirrors(mirrors)}
    >
      <MirrorsFace mirrors={mirrors}/>
      <span class="price">
        if is_fitted { "Fitted" } else { "Fit" }
      </span>
    </button>
  } else {
    <ForSale ware={:mirrors(mirrors)} name={name}><MirrorsFace mirrors={mirrors}/></ForSale>
  }
}

view MirrorsFace(mirrors: Mirrors) {
  <MirrorsIcon mirrors={mirrors}/>
  <b>"{mirrors.sectors}×{F64(mirrors.angle) / 10.0}°"</b>
  <small>"+{mirrors.bonus_percent}%"</small>
}

view LampTile(lamp: Lamp) {
  is_lit = game.booth.lamp == lamp

  if game.booth.has_use_for(:lamp(lamp)) {
    <ForSale ware={:lamp(lamp)} name={lamp.label}><LampFace lamp={lamp}/></ForSale>
  } else {
    <div class="tile" class.lit={is_lit} class.outshone={not is_lit}>
      <LampFace lamp={lamp}/>
      <span class="price">
        if is_lit { "Lit" } else { "Outshone" }
      </span>
    </div>
  }
}

view LampFace(lamp: Lamp) {
  match lamp {
    :candle => <Icon name={icons.flame}/>
    :oil => <Icon name={icons.lamp}/>
    :gas => <Icon name={icons.lamp_ceiling}/>
    :limelight => <Icon name={icons.sun}/>
    :arc => <Icon name={icons.zap}/>
  }
  <b>{lamp.label}</b>
  <small>"Depth {lamp.strength}"</small>
  <small>"+{lamp.bonus_percent}%"</small>
}

// A small fitting, which is on its shelf only while the booth has a use for it. `children` is its
// icon.
view Sundry(ware: Ware, name: Str, title: Str, pitch: Str, children: view()) {
  if game.booth.has_use_for(ware) {
    <div class="shelf sundry">
      <ForSale ware={ware} name={name}>
        children()
        <b>{title}</b>
        <small>{pitch}</small>
      </ForSale>
    </div>
  }
}

// A bar along the foot of the tile fills as the purse nears the price.
view ForSale(ware: Ware, name: Str, children: view()) {
  price = ware.price()

  <button
    class="plain tile for-sale"
    aria-label="Buy {name} for {money(price)}"
    disabled={not game.booth.can_buy(ware)}
    on.click={trade.buy(ware)}
  >
    children()
    <span class="price">{money(price)}</span>
    <span class="saved-up" style.width="{min(game.booth.purse * 100 / max(price, 1), 100)}%"></span>
  </button>
}
