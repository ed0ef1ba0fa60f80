import ../rules/helpers { played }
import ../rules/season { first_match }

fn said_after(script: Str) -> Text { remark(first_match, played(script)) }

expect said_after("HEART").starts_with("Welcome to Jubilee Street, where HEART line up and young H")
expect said_after("HEART HE+ART").ends_with("and the baker's van passes like royalty.")
expect said_after("HEART HE+ART OTHER").contains("O is on for A")
expect said_after("HEART HE+ART HATER").ends_with("H holds it up with the patience of a cathedral.")
expect said_after("HEART HE+ART CHART").contains("indivisible")
expect said_after("HEART HE+ART OTHER OR+THE THERE").starts_with("THERE, and H goes backwards")
expect said_after("HEART HE+ART OTHER OR+THE EARTH").starts_with("EARTH! H has done it!")
