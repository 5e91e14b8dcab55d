// The icons, colors and buttons that several views share.
import icons { Icon }
import ./rules/step { Hue, Kind }
import ./rules/verdict { Mood }

pub fn tone(hue: Hue?) -> HtmlName {
  number = hue else return "tone-none"
  "tone-{number}"
}

pub view KindIcon(kind: Kind) {
  match kind {
    :trigger => <Icon name={icons.zap}/>
    :wait => <Icon name={icons.hourglass}/>
    :condition => <Icon name={icons.split}/>
    :message => <Icon name={icons.mail}/>
  }
}

pub view MoodIcon(mood: Mood) {
  match mood {
    :pestered => <Icon name={icons.angry}/>
    :both => <Icon name={icons.annoyed}/>
    :forgotten => <Icon name={icons.ghost}/>
    :fine => <Icon name={icons.smile}/>
    :not_joined => <Icon name={icons.circle_dashed}/>
  }
}

pub view IconButton(label: Str, children: view(), ...button) {
  <button class="ghost icon small" aria-label={label} data-tip={label} ...>children()</button>
}
