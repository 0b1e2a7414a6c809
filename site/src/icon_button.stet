// A button that shows only an icon. Its label is read out, and is its tooltip.
pub view IconButton(label: Str, children: view(), ...button) {
  <button class="ghost icon" aria-label={label} data-tip={label} ...>children()</button>
}
