// Passages in scripts that are written without spaces.
import server/scenarios
import ../main { with_server }
import ./client { authors_of, credits_at, flag, log_in, propose, publish, refusal, sign_up }
import ./samples { elephants, thailand }

test "a flag doesn't ban a country's name, but a whole sentence is still a passage" with scenarios {
  with_server(() => {
    (root, ann, bob, cat) = (log_in("root"), sign_up("ann"), sign_up("bob"), sign_up("cat"))
    rice = "ข้าวเป็นอาหารหลักของประเทศไทย"
    _ = publish(root, ann, "Thailand", thailand)
    _ = publish(root, bob, "Rice", rice)
    expect authors_of("Rice") == "bob:26"
    expect flag(root, 1).int_at("removals.size") == 1
    expect credits_at("/articles/Rice") == "bob:{rice}"
    _ = publish(root, cat, "Food", rice)
    expect credits_at("/articles/Food") == "bob:{rice}"
    expect refusal(root, "Elephants", elephants) == ""
    expect refusal(root, "Siam", thailand) == "suppressed_words"
  })
}

test "twelve Chinese characters are a passage, and eleven aren't" with scenarios {
  (is_flagged, is_passage) = (each(true, false), each(true, false))
  text = if is_passage {
    "有人说中华人民共和国位于亚洲东边。"
  } else {
    "有人说中华人民共和国位于亚洲。"
  }

  with_server(() => {
    (root, ann, bob) = (log_in("root"), sign_up("ann"), sign_up("bob"))
    _ = publish(root, ann, "China", "中华人民共和国位于亚洲东部。")
    if is_flagged { _ = flag(root, 1) }
    reply = root.post("{propose(bob, "Asia", text)}/publish", "")
    if is_flagged and is_passage {
      expect reply.text_at("error") == "suppressed_words"
    } else {
      expect authors_of("Asia") == if is_passage { "ann:12 bob:4" } else { "bob:14" }
    }
  })
}

// The long-vowel sign is in no script of its own, and half-width accents are written apart.
test "a flag doesn't ban a Japanese name, however it's written" with scenarios {
  name = each("オーストラリア", "オーストラリアのパース", "ﾊﾟﾌﾟｱﾆｭｰｷﾞﾆｱ")
  with_server(() => {
    root = log_in("root")
    _ = flag(root, publish(root, root, "Place", "{name}は南半球にある。"))
    expect refusal(root, "Travel", "夏に{name}へ行く。") == ""
  })
}
