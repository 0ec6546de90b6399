able act actually add afraid afternoon age agree ahead air allow alone already answer anyway appear
arm arrive ask baby bad bag beautiful became become bed began begin begun believe best better big
bit black blood blue body book bottom box boy break breath bring broke broken brother brought brown
build built business buy call came car care carry case catch caught cause certain chair chance
change child children city clean clear close clothes coffee cold color colour come company continue
corner country couple course cover cross cry cup cut dad dark daughter day dead dear death decide
deep desk die different dinner dog door doubt draw dream dress drew drink drive drop drove dry ear
early earth easy eat edge eight empty end enter evening exact except expect explain eye face fact
fall family far fast father fear feel feet fell felt field fight figure fill final find fine finger
finish fire first five floor follow food foot force forget form forward found four free friend front
full further game garden gave girl give given glad glance glass god good great green grew ground
group grow guess guy hair half hall hand hang happen happy hard hardly hate head hear heard heart
heavy held help high hit hold home hope horse hot hour house however hundred hung hurt husband idea
important indeed inside instead interest job keep kept kid kill kind kitchen knew know known lady
laid land large last late later laugh lay lead lean learn leave led left leg letter lie life lift
light likely line lip listen little live long longer look lose lost lot love low made make man
matter maybe mean meant meet men met middle mind minute miss mom moment money month morning mother
mouth move mum name near neck need new news next nice night nine nod notice number offer office
often okay old open order outside paper part party pass past pay people perhaps person phone pick
picture piece place plan play please point poor possible power present pretty probably problem pull
push put question quick quiet quite raise ran rather reach read ready real reason red remain
remember reply rest return right road room round run sat saw school sea seat second see seem seen
send sense sent set seven several shake shook short shoulder show shut side sight simple sir sister
sit six skin sky sleep slow small smile sometimes son soon sorry sort sound speak spend spent spoke
stand start state stay step stood stop story straight strange street strong sun suppose sure table
take taken talk tea tell ten thank therefore thing think third thought thousand threw throw thus
time today together told tomorrow tonight took top touch town tree true truth try turn twenty
understand understood use usual voice wait walk wall want war warm watch water way wear week white
whole wife wind window wish woman women wonder word wore work world worry worse write written wrong
wrote yeah year yesterday young
