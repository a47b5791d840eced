able access account act action active actual add address adjust advance age agency agent air alert
alias all allow amount angle annual answer apply approve area arm arrival art article asset assign
attempt audit author average award back bad badge bag balance ball band bank bar base basic basis
batch bay bed begin benefit best bid big bill bin birth bit black block blood blue board boat body
bond bonus book boot border born bottom bound box branch brand break bridge budget bug build bulk
bus business buy buyer byte cable cache call camp cancel cap car card care cargo carrier carry cart
case cash cast catalog category cause cell center chain change channel charge chart chat check child
choice city claim class clean clear clerk click client clock close cloud club coach code coin cold
collect color column comment commit company complete condition confirm contact content contract
control copy core cost count counter country county coupon course court cover create credit crew
crop cross cup currency current custom customer cut cycle daily damage data date day dead deal
dealer death debit debt default degree delay delete deliver delivery demand department deposit depot
depth description design desk detail device diet direct discount disk display distance district dock
doctor document dog domain done door dose down draft draw drive driver drop drug dry due duty early
earn east edge edit effect email employee employer empty end energy engine enter entry equal error
event exam exchange exit expense expire expiry export extra eye face fact factor fail fair fall
false family fare farm fast fat fault fax fee feed field file fill film filter final fine finish
fire firm first fiscal fit fix flag flat fleet flight floor flow food foot force form format frame
free freight front fuel full fund gain game gap gas gate gender get gift given global goal gold good
goods grade grant graph green grid gross ground group growth guest guide half hall hand hash head
header health heat height help high hire history hit hold holder home host hot hotel hour house hub
icon id image import income index inner input insert interest invoice issue item job join key kind
kit lab label labor land lane language large last late layer lead lease leave ledger left leg legal
length letter level license life light limit line link list live load loan local location lock log
login logo long loss lost lot low machine mail main major make manager manual map margin mark market
mask mass master match material meal mean measure media medium member memo menu message meter method
middle mile minor minute miss mix mobile mode model money month move name nation need net network
new news next night no node noise normal north note notice null number object off offer office oil
old one open option order origin others out outer output over owner pack package page paid pair
panel paper
parent park part partner party pass password past patch path patient pay payee payer payment peak
percent period permit person phase phone photo pick piece pin pipe place plan plane plant plate play
player plot point policy pool port post power press price prime print prior priority private process
product profile profit program project proof public purchase push quality quantity quarter query
queue quota quote race rack rail rain range rank rate ratio raw read ready real reason receipt
record red refund region release remark rent repair reply report request reserve reset rest result
retail return review right ring risk road role roll room root round route row rule run safe salary
sale sales salt sample save scale scan school scope score screen sea seal search season seat second
section sector seed sell seller send sent serial series server service session set sex shape share
sheet shelf shift ship shop short show side sign single site size skill skip slip slot small sold
sort source south space speed spend split spot staff stage stamp star start state station status
stay step stock stop store story stream street string student study style subject suite sum supplier
supply switch system tab table tag tank target task tax team tenant term test text ticket tier time
tip title token toll ton tone tool top topic total tour town track trade train transfer travel tree
trend trial trip truck true trust turn two type under union unit up update upper usage use used user
valid value van vendor version video view visit void volume vote wage wait wall ward watch water
wave way web week weight well west wheel white wide width win wind window wire word work worker
world write yard year yes yield zero zip zone
