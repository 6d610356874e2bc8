// The controls beside the sheet.
import icons { Icon }
import uploads
import ../examples { Example }
import ../photo_files
import ../shading { Shading }
import ../studio
import ../thickness { Thickness }
import ../toolbox { Tool, radius_limits, strength_limits }

pub view Panel() {
  <div class="panel">
    <Tools/>
    <Thicknesses/>
    <Pictures/>
  </div>
}

view Tools() {
  <section aria-label="Tools">
    <div class="tools">
      for tool in Tool.all {
        <button
          aria-pressed={toolbox.tool == tool}
          data-tip={tool.hint}
          data-tip-keys={tool.key.upper_ascii()}
          on.click={toolbox.choose(tool)}
        >
          <ToolIcon tool={tool}/>
          {tool.label}
        </button>
      }
    </div>
    <label class="slider">
      "Size"
      <input
        type="range"
        min={radius_limits.least}
        max={radius_limits.most}
        disabled={toolbox.in_hand is :marks(_)}
        value={Int(toolbox.radius)}
        on.input={toolbox.set_radius(value)}
      />
    </label>
    <label class="slider">
      "Strength"
      <input
        type="range"
        min={strength_limits.least}
        max={strength_limits.most}
        disabled={toolbox.in_hand is not :brushes(_)}
        value={Int(toolbox.strength)}
        on.input={toolbox.set_strength(value)}
      />
    </label>
  </section>
}

view ToolIcon(tool: Tool) {
  match tool {
    :shade => <Icon name={icons.brush}/>
    :lighten => <Icon name={icons.sun}/>
    :erase => <Icon name={icons.eraser}/>
    :mouth => <Icon name={icons.laugh}/>
    :exit => <Icon name={icons.door_open}/>
  }
}

view Thicknesses() {
  <section>
    <h2>"Thickness"</h2>
    <div class="segmented">
      for thickness in Thickness.all {
        <button
          aria-pressed={studio.current.doodle.thickness == thickness}
          on.click={studio.make(:set_thickness(thickness))}
        >
          {thickness.label}
        </button>
      }
    </div>
  </section>
}

view Pictures() {
  <section>
    <h2>"Start again from"</h2>
    <div class="pictures">
      <button class="wider" on.click={studio.make(:replace_picture(Shading.blank()))}>
        <Icon name={icons.file}/>
        "Blank sheet"
      </button>
      <uploads.FileButton
        class="wider"
        accept="image/*"
        multiple={false}
        on.files={photo_files.open_first(value)}
      >
        <Icon name={icons.image}/>
        "Your photo"
      </uploads.FileButton>
      for example in Example.all {
        <button on.click={studio.make(:replace_picture(example.picture()))}>{example.label}</button>
      }
    </div>
  </section>
}
