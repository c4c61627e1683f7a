// The page that a link leads to, which unpacks the address on the guest's phone.
import router
import site
import unicode
import web
import /src/links
import /src/model { Model }
import /src/model_file
import /src/web_address { WebAddress }

const config = site.Config { base: "./" }  // So that it works in any folder.

// All that the page ever asks for is its model, and it never goes further than another fragment.
claim before web.send(url, request) {
  url == "./shortlink.model" and request.body is :empty and request.headers.is_empty()
}

claim never uses Http except [web.send]
claim before router.push(to) { to.starts_with("#") }
claim never uses Nav except [router.push]

type ModelState = loading | unusable | loaded(Model)

var model_state = ModelState.loading

task load_model {
  // A site may keep its files behind a redirect. The page's policy holds that to the same site.
  answer = await web.send("./shortlink.model", web.Request { max_redirects: 20 })
  @model_state = state_after(answer)
}

fn state_after(answer: web.SendResult) -> ModelState {
  claim never panics

  :response(response) = answer else return :unusable
  if not response.ok() { return :unusable }
  :loaded(Model(model_file.read(response.body) catch _ { return :unusable }))
}

view Page() {
  <main aria-live="polite">
    match @model_state {
      :loading => <p>"One moment…"</p>
      :unusable => {
        <h1>"This page isn't working"</h1>
        <p>
          "A file that it needs, shortlink.model, is missing or damaged. Your link may be fine."
        </p>
        <p>"Check your connection and reload the page, or tell whoever gave you the link."</p>
      }
      // This isn't router.fragment(), which would undo escapes that `follow` doesn't.
      :loaded(model) => <Reading model={model} fragment={router.url.cut('#').1} key={router.url}/>
    }
  </main>
}

view Reading(model: Model, fragment: Str?) {
  var typed = ""
  var is_typed_refused = false
  live found = if fragment is some(part) { address_in(model, "#{part}") } else { none }

  // A good link goes in the page's address, so that it outlasts a reload. A bad one stays in the
  // field, to be corrected.
  fn read_typed() {
    link = unicode.trim(@typed)
    if address_in(model, link) is none {
      @is_typed_refused = true
    } else {
      router.push("#{links.fragment_of(link).utf8_lossy()}")
    }
  }

  if @found is some(address) {
    <Offer address={address}/>
    return
  }

  if fragment is not none {
    <h1>"This link can't be read"</h1>
    <p>"It may be mistyped or cut short. Try it again, or ask whoever gave it to you."</p>
  } else {
    <h1>"Where does your link lead?"</h1>
  }

  // A spelling checker may send what's typed to its maker.
  <form on.submit={read_typed()}>
    <label>
      "Type or paste the link, or the part after its #"
      <input
        value={edit @typed}
        on.input={@is_typed_refused = false}
        inputmode="url"
        autocapitalize="none"
        autocomplete="off"
        autocorrect="off"
        spellcheck="false"
      />
    </label>
    if @is_typed_refused {
      <p role="alert">"That link can't be read. Check each character, and its capitals."</p>
    }
    <button disabled={@typed.is_blank()}>"Show the address"</button>
  </form>
}

fn address_in(model: Model, link: Str) -> WebAddress? {
  claim never panics
  claim (result is not none) == links.follow(model, link) succeeds
  claim if result is some(address) { address == links.follow(model, link) }

  links.follow(model, link) catch _ { return none }
}

view Offer(address: WebAddress) {
  <p class="caption">"This link leads to"</p>
  <h1 translate="no">{address.host}</h1>

  // Without "external", the router would keep an address on this same site for itself.
  <a class="open" href={address.href} rel="external noreferrer">"Open"</a>
  <p class="caption">"The whole address"</p>
  <p class="address" translate="no">{address.href}</p>
}
