ache acre act after again age ago air alive all almost alone along also altar always amber amen
among ancient and angel anger animal answer ant any apart apple arc arch are arm arms arrive arrow
art ash ashes aside ask asleep ate atlas aunt autumn awake away awe axe baby back bad bare bark barn
bath bay beach bead beak beam bear beast beat beauty become bed bee been before beg begin behind
being bell belly belong below bend bent berry beside best between beyond bind birch bird birds birth
bit bite bitter black blade blame blaze bleed bless blind bliss blood bloom blossom blow blue blur
boat body bold bone bones book border born both bough bound bow bowl boy braid branch brave bread
break breath breathe breeze bride bridge brief bright brim bring brink broke broken brook brother
bruise bud build burn burst bury but cage call calm came can candle care carry carve cast cat catch
cave cease cedar chain chair chalk chance change chant charm chase child chill choir choose cinder
circle city claim claw clay clean clear cliff climb cling clock close cloth cloud clover coal coast
coat coil coin cold color come comet coral cord core corn cost could count cover crack cradle crane
crave creek creep crest cross crow crown crumb cry cup cure curl curse curve cut daisy damp dance
dare dark darling dash date daughter dawn day days dead dear death debt deed deep deer delight den
deny desert desire dew die dim dine dirt distant dive divine doe dog done door doubt dove down drag
drain draw dread dream dress drift drink drip drop drown drum dry dune dusk dust dwell dying each
eager ear early earn earth ease east easy eat ebb echo edge eel egg elegy elm else ember empty end
endless enough enter envy erase escape eternal eve even evening ever every exile eye eyes fable face
fade fail faint fair faith fall false fame far farm fast fate father fault fawn fear feast feather
fed feed feel feet fell felt fern fever few field fierce fig fill fin find fine finger fire first
fish fist flame flare flash fled flee flesh flight flint float flock flood floor flow flower fly
foam fog fold follow fond fool foot for forest forever forget forgive form found fox fragile frail
free fresh friend frost fruit full fur fury gale game garden gate gather gave gaze gentle ghost gift
gilt girl give glad glass gleam glide glint gloom glory glove glow god gold gone good grace grain
grant grass grave gray great green greet grew grief grieve grin ground grove grow guest guide guilt
gull gust hail hair half hall halo hand hands hang happy harbor hard hare harm harp harvest haste
hate haunt have haven hawk hay haze head heal heap hear heard heart hearth heat heaven heavy hedge
heel heir held hell hello help hem her herb herd here hero heron hers hid hidden hide high hill him
hinge hint his hive hold hole hollow holy home honest honey hook hope horizon horn horse host hot
hour house how howl hue hum human hunger hunt hurt hush hymn ice idea idle ill ink inland inn inner
inside into iris iron island isle its ivory ivy jar jaw jewel join journey joy just keel keen keep
kept key kin kind kindle king kiss kite knee kneel knew knife knit knot know known lace lack ladder
laid lair lake lamb lament lamp land lane lantern lark last late laugh law lay lead leaf lean leap
learn least leave leaves led left lemon lend lent less lesson let letter liar lid lie lies life lift
light like lilac lily limb lime line linen linger lion lip lips listen lit little live loam lock
lone lonely long longing look loom loon loose lore lose loss lost loud love lover low luck lull
lunar lung lure mad made magic maid make man mane many map marble mare mark marrow marsh mask mast
matter may meadow meal mean meet melt memory men mend mercy mere met might mild mile milk mind mine
mint minute miracle mirror miss mist moan moment moon moor more morning mortal moss most moth mother
motion mountain mourn mouse mouth move mud murmur muse music must mute myth nail naked name narrow
near neat neck need needle nerve nest net nettle never new next night nine noise none noon nor north
nose not note nothing now nowhere numb nurse oak oar oat oath ocean odd ode offer often oil old
olive omen once one only open opera orange orbit orchard ore other otter our ours out over owe owl
own pace page pain paint pair pale palm paper part pass past path patient pause peace peach peak
pear pearl pebble pen people perhaps petal piece pier pine pity place plain planet plant play plea
please plum poem poet pond pool poor port pour praise pray prayer press prey pride promise proud
pull pulse pure queen quest question quick quiet quilt race radiant raft rage rain raise ran rare
rat raven raw ray reach read real realm reap reason red reed reef regret rein remain remember rend
rent rest return rhyme rib ribbon rich riddle ride rim rind ring riot ripe ripple rise risk rite
river road roam roar robe robin rock rode roof room root roots rope rose rot rough round row ruin
rule run rush rust sacred sad safe sage said sail saint sake salt same sand sane sang sap sat save
saw say scar scatter scent sea seal seam search season seat secret see seed seek seem seen self send
sense sent set sew shade shadow shake shall shame shape share sharp she shed sheep sheet shell
shelter shine ship shiver shoe shore short should shout show shrine shut shy side sigh sight sign
silence silent silk silt silver simple sin since sing sink siren sister sit skin sky slate sleep
sleet slender slept slip slow small smile smoke snail snow soar sob soft soil solace sole some
someone son song soon soot sore sorrow sorry soul sound sour south sow space spare spark sparrow
speak spell spend spent spider spill spin spine spire spirit spoke spoon spring stain stair stand
star stare stars start starve stay steal steam steel steep stem step stern still sting stir stitch
stone stood stop storm story strand strange stranger straw stray stream street string strong such
sudden sugar summer sun sung sure surf swallow swan sway sweet swell swift swim table tail take tale
talk tall tame tangle taste tea teach tear tears teeth tell temple ten tend tender tent thank thaw
thee them then there these they thief thin thing think thirst this thistle thorn those thou thought
thread three throat throne through throw thunder tide tie till time tin tiny tired today toe
together toil told tomb tomorrow tone tongue tonight too tooth tore torn touch toward tower town
trace trail train travel tread treasure tree trees tremble trial true trust truth try tune turn
twice twig twilight twin twine two under undo undone unseen until upon urge urn use utter vain vale
valley vanish vast veil vein velvet verse vessel vine violet visit voice void vow voyage wade wail
wait wake walk wall wander wane want war warm warn was wash wasp waste watch water wave waves wax
way weak wear weary weather weave web wed weed weep weight well went wept were west wet whale what
wheat wheel when where while whisper white who whole why wick wide widow wife wild will willow wilt
win wind window wine wing wings winter wire wise wish witch with wither within without witness woe
woke wolf woman womb won wonder wood wool word words wore work world worm worn worth would wound
woven wreck wren wrist write wrong yarn year yearn yellow yes yet yield you young your yours youth
