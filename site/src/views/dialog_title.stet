import icons { Icon }

pub view DialogTitle(title: Str, children: view(), on.close) {
  <div class="title">
    <h2>{title}</h2>
    <p>children()</p>
    <button class="ghost icon" aria-label="Close" on.click={on.close()}>
      <Icon name={icons.x}/>
    </button>
  </div>
}
