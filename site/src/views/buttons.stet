import icons { Icon }

// A button that shows only an icon, and gives its label in a tooltip.
pub view IconButton(label: Str, icon: icons.Drawing, ...button) {
  <button class="ghost icon" aria-label={label} data-tip={label} ...><Icon name={icon}/></button>
}
