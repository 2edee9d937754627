{"seed":42,"moves":[
{"order":[2,{"fill":"cobalt"}]},{"order":[22,{"fill":"teal"}]},"pass_week",
{"order":[26,{"fill":"saffron"}]},{"order":[11,{"fill":"coral"}]},"pass_week",
{"order":[37,{"mosaic":{"pattern":"diamonds","ground":"plum","accent":"ivory"}}]},{"order":[36,{"mosaic":{"pattern":"waves","ground":"teal","accent":"cobalt"}}]},"pass_week",
"pass_week",
{"order":[14,{"mosaic":{"pattern":"chevrons","ground":"saffron","accent":"coral"}}]},{"order":[38,{"mosaic":{"pattern":"diamonds","ground":"cobalt","accent":"ivory"}}]},"pass_week",
"pass_week",
{"order":[39,{"fill":"cobalt"}]},{"order":[35,{"fill":"cobalt"}]},"pass_week",
{"order":[39,{"fill":"cobalt"}]},{"order":[41,{"fill":"saffron"}]},"pass_week",
{"order":[35,{"fill":"cobalt"}]},{"order":[41,{"fill":"saffron"}]},"pass_week",
{"order":[26,{"fill":"coral"}]},{"order":[34,{"fill":"cobalt"}]},"pass_week",
{"order":[39,{"fill":"teal"}]},{"order":[32,{"fill":"saffron"}]},"pass_week",
{"order":[35,{"fill":"coral"}]},{"order":[41,{"fill":"cobalt"}]},"pass_week",
{"order":[39,{"fill":"teal"}]},{"order":[16,{"fill":"saffron"}]},"pass_week",
{"order":[35,{"mosaic":{"pattern":"chevrons","ground":"coral","accent":"plum"}}]},{"order":[41,{"mosaic":{"pattern":"diamonds","ground":"cobalt","accent":"teal"}}]},"pass_week",
"pass_week",
{"order":[46,{"mosaic":{"pattern":"ribbon","ground":"ivory","accent":"saffron"}}]},{"order":[48,{"mosaic":{"pattern":"chevrons","ground":"saffron","accent":"coral"}}]},"pass_week",
"pass_week",
{"order":[26,{"mosaic":{"pattern":"checks","ground":"plum","accent":"teal"}}]},{"order":[16,{"fill":"ivory"}]},"pass_week",
{"order":[18,{"mosaic":{"pattern":"diamonds","ground":"cobalt","accent":"coral"}}]},"pass_week",
{"order":[39,{"fill":"ivory"}]},"pass_week",
{"order":[20,{"fill":"saffron"}]},{"order":[34,{"fill":"cobalt"}]},"pass_week",
{"order":[32,{"fill":"ivory"}]},{"order":[39,{"fill":"plum"}]},"pass_week",
{"order":[4,{"fill":"cobalt"}]},{"order":[23,{"fill":"teal"}]},"pass_week",
{"order":[39,{"fill":"saffron"}]},{"order":[12,{"fill":"plum"}]},"pass_week",
{"order":[13,{"fill":"ivory"}]},{"order":[16,{"fill":"saffron"}]},"pass_week",
{"order":[39,{"fill":"cobalt"}]},{"order":[2,{"fill":"teal"}]},"pass_week",
{"order":[34,{"fill":"cobalt"}]},{"order":[32,{"fill":"ivory"}]},"pass_week",
{"order":[4,{"fill":"saffron"}]},{"order":[13,{"fill":"plum"}]},"pass_week",
{"order":[39,{"fill":"saffron"}]},{"order":[12,{"fill":"plum"}]},"pass_week",
{"order":[16,{"fill":"cobalt"}]},{"order":[4,{"fill":"teal"}]},"pass_week",
{"order":[13,{"fill":"coral"}]},{"order":[34,{"fill":"ivory"}]},"pass_week",
{"order":[39,{"fill":"saffron"}]},{"order":[12,{"fill":"plum"}]},"pass_week",
{"order":[4,{"fill":"teal"}]},{"order":[32,{"fill":"coral"}]},"pass_week",
{"order":[39,{"fill":"ivory"}]},{"order":[13,{"fill":"saffron"}]},"pass_week",
{"order":[2,{"fill":"plum"}]},{"order":[16,{"fill":"cobalt"}]},"pass_week",
{"order":[29,{"fill":"teal"}]},{"order":[32,{"fill":"coral"}]},"pass_week",
{"order":[34,{"fill":"ivory"}]},{"order":[39,{"fill":"saffron"}]},"pass_week",
{"order":[4,{"fill":"cobalt"}]},{"order":[13,{"fill":"coral"}]},"pass_week",
{"order":[39,{"fill":"saffron"}]},{"order":[12,{"fill":"plum"}]},"pass_week",
{"order":[16,{"fill":"cobalt"}]},{"order":[32,{"fill":"teal"}]},"pass_week",
{"order":[13,{"fill":"coral"}]},{"order":[12,{"fill":"ivory"}]},"pass_week",
{"order":[39,{"fill":"saffron"}]},{"order":[0,{"fill":"plum"}]},"pass_week",
{"order":[4,{"fill":"coral"}]},{"order":[34,{"fill":"ivory"}]},"pass_week",
{"order":[16,{"fill":"saffron"}]},{"order":[39,{"fill":"cobalt"}]},"pass_week",
{"order":[13,{"fill":"teal"}]},{"order":[2,{"fill":"cobalt"}]},"pass_week",
{"order":[32,{"fill":"teal"}]},{"order":[39,{"fill":"coral"}]},"pass_week",
{"order":[13,{"fill":"ivory"}]},{"order":[12,{"fill":"saffron"}]},"pass_week",
{"order":[39,{"fill":"plum"}]},{"order":[4,{"fill":"coral"}]},"pass_week",
{"order":[16,{"fill":"ivory"}]},{"order":[34,{"fill":"plum"}]},"pass_week",
{"order":[13,{"fill":"cobalt"}]},{"order":[12,{"fill":"teal"}]},"pass_week",
{"order":[32,{"fill":"coral"}]},{"order":[13,{"fill":"saffron"}]},"pass_week",
{"order":[4,{"fill":"cobalt"}]},{"order":[39,{"fill":"teal"}]},"pass_week"
]}
