import icons { Icon }

// Where an officer can find someone.
pub view ContactLines(home: Str, phone: Str) {
  <p class="stack facts muted contact">
    if not home.is_blank() { <span><Icon name={icons.house}/>{home}</span> }
    if not phone.is_blank() {
      <span><Icon name={icons.phone}/><a href="tel:{phone.replace(" ", "")}">{phone}</a></span>
    }
  </p>
}
