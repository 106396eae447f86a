// Each tag as a word, or why the document is refused.
fn outline(document: Str) -> Text {
  var words = List<Text>()
  _ = each_tag(document, tag => words.push(match tag {
    :open(element, found) => Text(element) + found.map((key, value) => ",{key}={value}").join("")
    :close => "/"
  })) catch e {
    return e.message
  }

  words.join(" ")
}

test "the tags come in order, whatever is between them" {
  document = """
    <?xml version="1.0"?><?xml-stylesheet href="a.xsl"?>
    <!-- <x> - -->
    <!DOCTYPE a SYSTEM "a>.dtd" [<!ENTITY e '<"'><!-- ' > --><?p " ?>]>
    <a >1 &lt; 2 > ]] &#xe9;<b.1 x:y = "1"\tz='2' /><![CDATA[<x>&]]]><?p?><é></é
    ></a> <!-- end -->

    """
  expect outline(document) == "a b.1,x:y=1,z=2 / é / /"
}

test "a value has its references read, and a space for each line break or tab" {
  expect outline(`<a v="&lt;&gt;&amp;amp;&apos;&quot;'>&#065;&#x1F600;"/>`)
    == `a,v=<>&amp;'"'>A😀 /`
  expect outline("<a v='1\r\n2\r3\n4\t5&#10;6'/>") == "a,v=1 2 3 4 5\n6 /"
}

test "a value comes back as it was before it was escaped" (value: Text) {
  allowed = value.chars.list().filter(is_allowed)
  escaped =
    allowed.map(it => if it is '<' | '&' | '"' or it < ' ' { "&#{Int(it)};" } else { "{it}" })
  expect outline("<a v=\"{escaped.join("")}\"/>") == "a,v={allowed.map(it => "{it}").join("")} /"
}

test "a document that isn't well-formed is refused" {
  for (document, reason) in [
    ("", "the document ends too soon"),
    ("<a><!-- </a>", "the document ends too soon"),
    ("<a><![CDATA[</a>", "the document ends too soon"),
    ("<!DOCTYPE a [<a/>", "the document ends too soon"),
    ("text<a/>", "expected <"),
    ("</a>", "expected a name"),
    ("<1/>", "expected a name"),
    ("<a>1 < 2</a>", "expected a name"),
    ("<![CDATA[]]><a/>", "expected a name"),
    ("<a></A>", "this tag doesn't close the open element"),
    ("<a/><a/>", "there's more after the root element"),
    ("<a/>.", "there's more after the root element"),
    ("<a/ >", "expected >"),
    ("<a x='1'y='2'/>", "expected >"),
    ("<a><!-- -- --></a>", "expected >"),
    ("<a x/>", "expected ="),
    ("<a x=1/>", `expected "`),
    ("<a x='<'/>", "expected '"),
    ("<a x='1' x='2'/>", "the tag already has this attribute"),
    ("<a>]]></a>", "there's no CDATA section to end"),
    (" <?xml version='1.0'?><a/>", "<?xml has to come first"),
    ("<a>\u{1b}[31m</a>", "XML doesn't allow this character"),
    ("<a>\u{ffff}</a>", "XML doesn't allow this character"),
  ] {
    expect (document, outline(document)) == (document, reason)
  }
}

test "a reference has to be to a character that XML allows" {
  reference = each(
    " ",
    "nbsp;",
    "lt",
    "#;",
    "#0;",
    "#+65;",
    "#X41;",
    "#xd800;",
    "#x110000;",
    "#99999999999999999999;",
  )
  expect outline("<a>&{reference}</a>") == "expected a character's name or number after &"
}

test "UTF-16 is read in either order, but only if it's whole" {
  expect decoded([0xff, 0xfe, 0xe9, 0]) == "é" and decoded([0xfe, 0xff, 0, 0xe9]) == "é"
  expect decoded([0xff, 0xfe, 0xe9]) is none and decoded([0xff, 0xfe, 0, 0xd8]) is none
}
