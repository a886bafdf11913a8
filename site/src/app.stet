// The page: the canvas, and the few words and buttons that lie over it.
import browser
import icons { Icon }
import widgets/dialog { Dialog }
import widgets/shortcuts { Command }
import widgets/tooltips { Tooltips }
import ./button { Button }
import ./game
import ./keys { Action, commands }
import ./report { Report }
import ./rules/bests { Best }
import ./rules/journey { Star, clock, spring }
import ./sim/family { crossings_to_home }

var listener = shortcuts.Listener()

fn perform(chosen: Action) {
  match chosen {
    :left => game.nudge(-1, 0)
    :right => game.nudge(1, 0)
    :up => game.nudge(0, -1)
    :down => game.nudge(0, 1)
    :let_go => game.let_go()
    :frost => game.ask_for_frost()
    :pause => game.toggle_pause()
    :same_ice => game.start_afresh()
    :new_ice => game.start_next_ice()
    :help => game.open_help()
  }
}

fn press(event: KeyEvent, offered: [Command<Action>]) {
  if keys.action_for(event, offered, edit @listener) is some(chosen) { perform(chosen) }
}

view Page() {
  <main class="dark" on.keydown={press(event, commands)}>
    <canvas
      role="img"
      aria-label="A polar bear waits on one shore of a strait that's full of drifting ice."
      on.mount={
        canvas: HTMLCanvasElement = element
        game.show_on(canvas)
      }
      on.pointerdown={if event.button == 0 { game.hold(event) }}
      on.pointermove={game.drag(event)}
      on.pointerup={game.lift(event)}
      on.pointercancel={game.lift(event)}
    ></canvas>
    if game.has_gpu == false {
      <p class="glass news">"This page needs a browser that has WebGPU."</p>
    } else if game.latest is some(latest) {
      <Panel latest={latest}/>
      <Buttons/>
      if game.marker is some(at) {
        <div class="marker" style.left="{at.x * 100}%" style.top="{at.y * 100}%"></div>
      }
      if latest.journey.ending is none {
        <NewsLine latest={latest}/>
      } else {
        <Card latest={latest}/>
      }
    }
    if game.shows_help { <Help/> }
    <Tooltips/>
  </main>
}

view Panel(latest: Report) {
  <section
    class="glass panel"
    class.sheer={game.panel_look != :solid}
    class.faint={game.panel_look == :faint}
  >
    <h1>"Bear on the Floes"</h1>
    <dl>
      <div><dt>"Ice"</dt><dd>"{latest.journey.seed}"</dd></div>
      <div><dt>"Crossings"</dt><dd>"{latest.crossings} of {crossings_to_home}"</dd></div>
      <div><dt>"Time"</dt><dd>"{clock(latest.journey.steps)} of {clock(spring)}"</dd></div>
      <div><dt>"She needs"</dt><dd>"{latest.need} cm"</dd></div>
      <div>
        <dt>"Current"</dt><dd class.running={latest.tide != :slack}>{latest.tide.label}</dd>
      </div>
      <div><dt>"Frost"</dt><dd>{latest.frost.label}</dd></div>
      if game.best_on(latest.journey.seed) is some(best) {
        <div><dt>"Best"</dt><dd><BestFigures best={best}/></dd></div>
      }
    </dl>
    if latest.journey.is_helped() { <p class="helped">"Helped by the squall"</p> }
    <div class="shares" aria-hidden="true">
      <span class="thick" style.flex-grow="{latest.ice.thick}"></span>
      <span class="thin" style.flex-grow="{latest.ice.thin}"></span>
      <span class="slush" style.flex-grow="{latest.ice.slush}"></span>
    </div>
    <dl class="volumes">
      <div class="thick"><dt>"Thick"</dt><dd>"{latest.ice.thick} m³"</dd></div>
      <div class="thin"><dt>"Thin"</dt><dd>"{latest.ice.thin} m³"</dd></div>
      <div class="slush"><dt>"Slush"</dt><dd>"{latest.ice.slush} m³"</dd></div>
    </dl>
  </section>
}

view NewsLine(latest: Report) {
  <p
    class="glass news"
    class.bridged={latest.news is :bridged | :across | :all_across}
    class.sheer={game.news_look != :solid}
    class.faint={game.news_look == :faint}
  >
    <span role="status">{latest.news.sentence()}</span>
    if latest.is_unattended {
      <small>"A squall has the wind. Drag to take it back."</small>
    }
  </p>
}

view Card(latest: Report) {
  journey = latest.journey

  <section class="glass ending" aria-label="The end of the journey" tabindex="-1" autofocus>
    if journey.ending == :won {
      <h2>"They're home!"</h2>
      <p>"It took {clock(journey.steps)}."</p>
    } else {
      <h2>"Spring came first."</h2>
      <p>"They made {latest.crossings} of {crossings_to_home} crossings."</p>
    }
    if journey.is_helped() { <p class="helped">"Helped by the squall"</p> }
    if journey.is_own_win() { <p class="earned"><Stars count={journey.stars()}/></p> }
    <ul>
      for line in journey.what_stars_need() {
        <li>{line}</li>
      }
    </ul>
    if game.best_on(journey.seed) is some(best) {
      <p class="best">
        if game.is_new_best { <strong>"New best! "</strong> } else { "Your best: " }
        <BestFigures best={best}/>
      </p>
    }
    if game.is_new_best and game.has_failed_to_save { <p>"This browser couldn't save it."</p> }
    <div class="row">
      <Button on.press={perform(:same_ice)}>"Same ice"</Button>
      <Button class="primary" on.press={perform(:new_ice)}>"New ice"</Button>
    </div>
  </section>
}

view BestFigures(best: Best) {
  "{clock(best.steps)} "
  <Stars count={best.stars}/>
}

view Stars(count: Size) {
  <span class="stars" role="img" aria-label={count.with_noun("star", "stars")}>
    for k in 0..Star.all.size { <Icon name={icons.star} class.lit={k < count}/> }
  </span>
}

view Buttons() {
  <div class="glass buttons">
    // A disabled button would drop the focus. This one keeps it, so Enter mustn't repeat there.
    <IconButton
      does={:frost}
      label="Frost"
      aria-disabled={not game.can_call_frost}
      on.keydown.enter={if event.repeat { event.prevent_default() }}
    >
      <Icon name={icons.snowflake}/>
    </IconButton>
    <IconButton does={:pause} label={if game.is_paused { "Play" } else { "Pause" }}>
      <Icon name={if game.is_paused { icons.play } else { icons.pause }}/>
    </IconButton>
    <IconButton does={:same_ice} label="Same ice"><Icon name={icons.rotate_ccw}/></IconButton>
    <IconButton does={:new_ice} label="New ice"><Icon name={icons.skip_forward}/></IconButton>
    <IconButton does={:help} label="How to play"><Icon name={icons.info}/></IconButton>
  </div>
}

view IconButton(does: Action, label: Str, children: view(), ...button) {
  <Button class="ghost icon" aria-label={label} data-tip={label} on.press={perform(does)} ...>
    children()
  </Button>
}

// A dialog keeps its keys from the page, but a fresh start works at any time.
view Help() {
  <Dialog
    class="help"
    aria-label="Help"
    on.close={game.close_help()}
    on.keydown={press(event, commands.filter(command => command.id is :same_ice | :new_ice))}
  >
    <div class="stack">
      <h2 tabindex="-1" autofocus>"Build her a bridge"</h2>
      <p>
        <b>"Drag"</b>
        " to blow the ice along. "
        <b>"Hold still"</b>
        " to whirl it together, so that thin floes ride over each other and thicken. A floe turns white once it will carry her."
      </p>
      <p>
        "Drag slowly to tow white floes into a line, and let them rest until their edges freeze. Pink rings mark the gaps that are left, and her route glows when they're all closed."
      </p>
      <p>
        "Build between the two pale lines on the water. A floe whose center is beyond either one doesn't count, and turns gray if it was white."
      </p>
      <p>
        "Close the gap at slack water. The tide strains the seams, which turn dark blue before they snap."
      </p>
      <p>
        <b>"Call a hard frost"</b>
        " with F or the snowflake, once for each crossing, and every floe gets 5 cm thicker where it lies. The ice comes from the slush, so if that runs out, the floes farthest north and south go without. A frost costs no star, and an unused one isn't carried over."
      </p>
      <p>
        "For 30 seconds after a frost, or until that crossing counts, no floe that will carry her wears too thin for her. Floes can still crack and drift apart."
      </p>
      <h3>"Bring them all home"</h3>
      <p>
        "You have 10:00 before spring, for four crossings on 30, 32, 34 and 36 cm of ice. The first three each fetch a cub, and the fourth brings everyone to the den. A crossing counts only when every bear has landed. The clock stops while you pause or read this."
      </p>
      <p>
        "Take the wind in the first 15 seconds, and the journey is yours. Otherwise a squall helps, and it earns no stars. A win of your own earns a star, another if no bear ever swam, and another if it took less than 7:00."
      </p>
      <p>
        "This browser keeps your least time and most stars for each ice. To share an ice, share its address."
      </p>
      <shortcuts.Sheet commands={commands}/>
    </div>
    <Button class="primary" on.press={game.close_help()}>"Back to the ice"</Button>
  </Dialog>
}
